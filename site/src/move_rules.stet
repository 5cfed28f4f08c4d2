// What a tear, a sale and a fresh sheet do to a sheet's progress. Each returns false if it's
// refused.
import ./counter { Counter, Move, replay }
import ./grid { Cell }
import ./outline
import ./pencil
import ./progress { Progress, counter_after, counter_left_by }
import ./sheet { Sheet }

// Adds the move if it's legal.
pub fn play(edit progress: Progress, move: Move, sheet: Sheet) -> Bool {
  spec before = counter_left_by(old progress.moves, sheet)
  claim result == before.allows(move)
  claim counter_left_by(progress.moves, sheet) == (before.after(move) else before)
  claim result or progress == old progress

  if counter_after(progress.moves, sheet).after(move) is none { return false }
  if replay(sheet, progress.moves) is none { start_again(edit progress) }
  progress.moves.push(move)

  // A sale only hides the red line, so that hint_prices.stet can tell that the next is free.
  match move {
    :tear(_) => progress.last_red_line = none
    :sell(_, _, _) => if edit progress.last_red_line is some(it) { it.is_drawn = false }
  }

  true
}

// The tear is worked out here, since one that another tab's play has overtaken might free other
// stamps.
pub fn tear_off(edit progress: Progress, customer: Int, seen: [Cell], sheet: Sheet) -> Bool {
  counter = counter_after(progress.moves, sheet)
  if seen != pencil.stamps_for(pencil.showing(progress.marks, counter), customer) { return false }
  path = outline.tear_around(seen, counter) else return false
  play(edit progress, :tear(path), sheet)
}

// Stamps can't be rejoined, so the only way back is to throw the sheet away and take another.
pub fn take_fresh_sheet(edit progress: Progress, given_up: Counter, sheet: Sheet) -> Bool {
  if given_up != counter_after(progress.moves, sheet) or given_up.is_cleared() { return false }
  if progress.moves.is_empty() { return true }
  progress.copies_given_up += 1
  start_again(edit progress)
  true
}

fn start_again(edit progress: Progress) {
  progress.moves.clear()
  progress.known = :nothing
  progress.sales_at_last_hint = 0
  progress.last_red_line = none
}
