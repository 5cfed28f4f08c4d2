// The record of which sheets have been cleared.
import json { Json }
import time { Date }
import ./issues { Issue }
import ./puzzle { Shift }

pub data Entry { date: Date, shift: Shift, issue: Issue }

pub data Album { entries: List<Entry> = [] }
pub Album is Json

pub fn Album.has(self, date: Date, shift: Shift) -> Bool {
  @entries.any(entry => entry.date == date and entry.shift == shift)
}

pub fn Album.add(edit self, entry: Entry) {
  if not @has(entry.date, entry.shift) { @entries.push(entry) }
}

// The first of a day's sheets that's still to be cleared.
pub fn Album.next_shift(self, date: Date) -> Shift? {
  Shift.all.first_where(shift => not @has(date, shift))
}

pub fn Album.copies_of(self, issue: Issue) -> Int { @entries.count(entry => entry.issue == issue) }
