// What people are told without asking. A notice is kept until its reader clears it, so one that's
// sent to a phone with a dead connection is shown again at the next sign-in.
import server/store
import ./calendar { show_time }
import ./hours { Minute }
import ./team { Name }

const max_per_reader = 500  // Past this, a new notice replaces the oldest.

data Notice { at: Minute, text: Text }

pub type Notices {
  by_reader: store.Table<(Name, Int), Notice> = store.Table(),
  last_number: Int = 0,
}

pub Notices is store.Tables

pub fn Notices.new() -> Notices { Notices {} }

// She has a notice with these words that's newer than all of `earlier`.
pub spec fn Notices.has_told(self, reader: Name, words: Str, earlier: Notices) -> Bool {
  any number: Int {
    number > earlier.last_number
      and @by_reader.row((reader, number)) is some(notice)
      and notice.text.contains(words)
  }
}

pub fn Notices.tell(edit self, reader: Name, now: Minute, text: Str) {
  // The notice is kept, and nobody else loses one.
  claim @last_number == old @last_number + 1
  claim @by_reader.row((reader, @last_number)) is some(notice) and notice.text == text
  claim every other: Name, number: Int {
    other == reader or @by_reader.row((other, number)) == (old @by_reader).row((other, number))
  }

  if @by_reader.count_under(reader) >= max_per_reader {
    for key in @by_reader.all().under(reader).limit(1).keys() { @by_reader.remove(key) }
  }

  @last_number += 1
  @by_reader.insert((reader, @last_number), Notice { at: now, text })
}

// Returns the number and the line of each of a reader's notices after the given one.
pub fn Notices.after(self, reader: Name, number: Int) -> List<(Int, Text)> {
  rows = @by_reader.all().under(reader).after((reader, number)).to_list()
  rows.map(((key, notice)) => (key.1, "* {show_time(notice.at)} {notice.text}\n"))
}

// Removes a reader's notices up to the given one, and returns how many there were.
pub fn Notices.clear(edit self, reader: Name, number: Int) -> Size {
  keys = @by_reader.all().under(reader).through((reader, number)).keys()
  for key in keys { @by_reader.remove(key) }

  keys.size
}
