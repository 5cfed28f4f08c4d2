// The record of which sheets have been cleared.
import json { Json }
import time { Date }
import ./counter { Counter }
import ./issues { Issue }
import ./puzzle { Puzzle, Shift }

pub data Entry is Json { date: Date, shift: Shift, issue: Issue }

pub type Album { pub readonly entries: List<Entry> = [] }
  // Nothing is ever taken out.
  claim every method { (old @entries).is_prefix_of(@entries) }

pub Album is Json

pub fn Album.new() -> Album { Album {} }

// A damaged entry is left out, and takes no other with it.
pub fn Album.from_text(text: Str) -> Album? {
  if json.try_decode<Album>(text) is some(intact) { return intact }
  Album { entries: (try entry_texts(text)).filter_map(entry => json.try_decode<Entry>(entry)) }
}

data Unread is Json { entries: List<json.RawJson> }

// A stray quote in one entry keeps the whole text from being JSON. If it still has both its ends,
// the others can be found by their braces, since an entry has none inside it.
fn entry_texts(text: Str) -> List<Text>? {
  if json.try_decode<Unread>(text) is some(unread) { return unread.entries.map(it => it.json()) }
  listed = try (try text.strip_prefix(`{"entries":[`)).strip_suffix("]}")
  listed.split('{').list()[1..].filter_map(rest => rest.find('}').map(end => "\{{rest[..=end]}"))
}

pub fn Album.has(self, date: Date, shift: Shift) -> Bool {
  claim result == any entry in @entries { entry.date == date and entry.shift == shift }

  @entries.any(entry => entry.date == date and entry.shift == shift)
}

// The album gains the puzzle's stamp exactly when the counter has cleared that very sheet, and
// it's the first time.
pub fn Album.add(edit self, puzzle: Puzzle, counter: Counter) {
  spec is_earned = counter.sheet == puzzle.sheet and counter.is_cleared()
  spec entry = Entry { date: puzzle.date, shift: puzzle.shift, issue: puzzle.issue }
  claim if is_earned and not old @has(puzzle.date, puzzle.shift) {
    @entries == old @entries + [entry]
  } else {
    @entries == old @entries
  }

  if counter.sheet != puzzle.sheet or not counter.is_cleared() { return }
  if @has(puzzle.date, puzzle.shift) { return }
  @entries.push(Entry { date: puzzle.date, shift: puzzle.shift, issue: puzzle.issue })
}

// The first of a day's sheets that's still to be cleared.
pub fn Album.next_shift(self, date: Date) -> Shift? {
  Shift.all.first_where(shift => not @has(date, shift))
}

pub fn Album.copies_of(self, issue: Issue) -> Int { @entries.count(entry => entry.issue == issue) }
