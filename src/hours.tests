// Returns the set whose minutes are the bits of a number.
fn from_bits(bits: Int) -> Hours {
  var set = Hours()
  for minute in 0..6 {
    if (bits >> minute) & 1 == 1 {
      set = set.union(Span { start: minute, end: minute + 1 }.hours())
    }
  }

  set
}

expect from_bits(0b110111).spans == [Span { start: 0, end: 3 }, Span { start: 4, end: 6 }]
expect from_bits(0b110111).minutes() == 5

test "every pair of small sets combines as their bits do" {
  for a in 0..64 {
    for b in 0..64 {
      expect from_bits(a).union(from_bits(b)) == from_bits(a | b)
      expect from_bits(a).intersection(from_bits(b)) == from_bits(a & b)
      expect from_bits(a).without(from_bits(b)) == from_bits(a & ~b)
      expect from_bits(a).overlaps(from_bits(b)) == (a & b != 0)
    }
  }
}

test "every small set is cut to a span as its bits are" {
  for bits in 0..64 {
    for start in 0..6 {
      for end in start + 1..=6 {
        expect from_bits(bits).within(Span { start, end })
          == from_bits(bits & ((1 << end) - (1 << start)))
      }
    }
  }
}

test "a set may reach both ends of time" {
  all_time = Span { start: first_minute, end: last_minute }.hours()
  expect all_time.without(from_bits(1)).union(from_bits(1)) == all_time
}
