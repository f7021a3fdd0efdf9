// Dutch time for the model, written out by hand. An hour is counted from the period's first
// midnight.
pub data Period {
  dates: List<Text>,  // They begin on a Monday.
  shift: Int = 0,     // The hours that the clocks move forward on the first Sunday.
}

pub fn two_days() -> Period { Period { dates: dates_from("2027-03", 1, 3) } }

pub fn spring() -> Period {
  Period { dates: dates_from("2027-03", 22, 31) + ["2027-04-01"], shift: 1 }
}

pub fn autumn() -> Period {
  Period { dates: dates_from("2027-10", 25, 31) + dates_from("2027-11", 1, 4), shift: -1 }
}

fn dates_from(month: Str, first: Int, last: Int) -> List<Text> {
  List.filled_by(last + 1 - first, i => "{month}-{(first + i).zero_pad(2)}")
}

const weekdays: List<Text> = ["Mon", "Tue", "Wed", "Thu", "Fri", "Sat", "Sun"]
const sunday_at_two = 6 * 24 + 2

// Returns how many hours there are. The last date is only there for the end of the last hour.
pub fn Period.size(self) -> Int { 24 * (@dates.size - 1) - @shift }

// Returns what the clock shows, as hours since the first midnight.
fn Period.on_clock(self, hour: Int) -> Int {
  if hour >= sunday_at_two + Int(@shift < 0) { hour + @shift } else { hour }
}

// Returns a number that the hours of one night share, or none by day.
pub fn Period.night_of(self, hour: Int) -> Int? {
  since_dusk = @on_clock(hour) + 2
  if since_dusk % 24 < 10 { since_dusk / 24 } else { none }
}

pub fn Period.is_weekend(self, hour: Int) -> Bool { @on_clock(hour) / 24 % 7 >= 5 }

pub fn Period.typed(self, hour: Int) -> Text {
  clock = @on_clock(hour)
  time = "{@dates[clock / 24]}T{(clock % 24).zero_pad(2)}:00"
  if @shift >= 0 or clock != sunday_at_two { return time }
  time + if hour == clock { "+02:00" } else { "+01:00" }
}

pub fn Period.shown(self, start: Int, end: Int) -> Text {
  times = [start, end].map(hour => "{weekdays[@on_clock(hour) / 24 % 7]} {@typed(hour)}")
  "{times.join(" to ")} ({end - start}h)"
}
