// What's saved for one sheet. Only the moves are kept, and the counter is rebuilt from them by the
// rules, so nothing in a browser's storage can put it in a state that the rules don't allow.
// changes.stet has all that can be done to it.
import json { Json }
import ./counter { Counter, Move, Sale, played, replay }
import ./grid { Corner }
import ./old_save
import ./pencil { Mark }
import ./search { Planned }
import ./sheet { Sheet }
import ./wishes { Wish }

// What a check has told the player that still stands, and so is free to hear again.
pub type Known = nothing | can_be_cleared | spoiled

// The line that "Show a tear" drew, with the pencil plan that it took into account. A sale takes it
// off the sheet, but it's kept so that seeing it again is free.
pub data RedLine { path: List<Corner>, plan: List<Planned>, is_drawn: Bool = true }

// The fields are saved in this order.
pub data Progress {
  moves: List<Move> = [],
  marks: List<Mark> = [],

  // This is only the bill, with the number of the customer who gave each clue. What the clues say
  // is in the wishes.
  clues_paid_for: List<Int> = [],
  red_lines_paid_for: Size = 0,
  copies_given_up: Size = 0,
  checks_paid_for: Size = 0,
  known: Known = :nothing,

  // The wishes as the last clue or red line left them, and this copy's count of sales by then.
  wishes_at_last_hint: List<Wish> = [],
  sales_at_last_hint: Size = 0,
  last_red_line: RedLine? = none,
}

// Players' saves have the names on the right.
pub Progress is Json {
  is_saved = true
  omits_defaults = true
  clues_paid_for as "clues"
  red_lines_paid_for as "tears_shown"
  copies_given_up as "sheets_spoiled"
  checks_paid_for as "checks"
  wishes_at_last_hint as "wishes"
  last_red_line as "shown_tear"
}

// Moves that don't fit the sheet, which only damaged storage could hold, leave it untorn.
pub spec fn counter_left_by(moves: [Move], sheet: Sheet) -> Counter {
  played(sheet, moves) else Counter(sheet)
}

pub fn counter_after(moves: [Move], sheet: Sheet) -> Counter {
  claim result == counter_left_by(moves, sheet)

  replay(sheet, moves) else Counter(sheet)
}

pub fn Progress.hint_count(self) -> Int {
  @clues_paid_for.size + @red_lines_paid_for + @checks_paid_for
}

pub fn Progress.red_line(self) -> List<Corner>? {
  if @last_red_line is some(it) and it.is_drawn { it.path } else { none }
}

// What each customer hopes for now, and how much of it they've told.
pub fn Progress.wishes_on(self, counter: Counter, answers: [Sale]) -> List<Wish> {
  var held =
    @saved_wishes(answers.size) else old_save.wishes_from(@clues_paid_for, answers, counter.sheet)
  wishes.catch_up(edit held, counter, @sales_at_last_hint)
  held
}

// There are none until a hint has saved some. A list that doesn't fit the queue is damaged, and
// counts as none.
fn Progress.saved_wishes(self, customers: Int) -> List<Wish>? {
  if @wishes_at_last_hint.size == customers { @wishes_at_last_hint } else { none }
}
