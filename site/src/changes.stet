// All that a player can do to a sheet's progress, and what's proved of it.
import ./counter { Counter, Move, Sale }
import ./grid { Cell, Corner }
import ./hint_prices
import ./hint_rules
import ./move_rules
import ./outline
import ./pencil { Mark }
import ./progress { Progress, counter_left_by }
import ./sheet { Sheet }
import ./way { Way }
import ./wishes { Wish }

// A mark or a check comes with the counter that it was made on, and a fresh sheet with the one that
// the player has given up on. A clue or a tear comes with the way that it follows, and the sheet's
// own answers. Tearing off a customer's marked stamps comes with those that the player saw.
pub type Change =
  | play(Move)
  | tear_off(customer: Int, seen: List<Cell>)
  | mark(Mark, Counter)
  | rub_out(Cell)
  | ask(customer: Int, way: Way, answers: List<Sale>)
  | show_tear(way: Way, answers: List<Sale>)
  | check(seen: Counter, is_spoiled: Bool)
  | take_fresh_sheet(given_up: Counter)

// A move is made exactly when it's legal, and pencils and hints leave the stamps alone. A hint is
// given exactly when it's about the counter that's saved.
pub spec fn has_effect(change: Change, is_accepted: Bool, before: Counter, after: Counter) -> Bool {
  match change {
    :play(move) => is_accepted == before.allows(move) and after == (before.after(move) else before)
    :tear_off(_, seen) => if is_accepted {
      any path: List<Corner> {
        outline.frees(path, seen, before) and before.after(:tear(path)) == after
      }
    } else {
      after == before
    }
    :take_fresh_sheet(given_up) => is_accepted == (given_up == before and not before.is_cleared())
      and if is_accepted {
        after.pieces.size == 1 and after.sales.is_empty()
      } else {
        after == before
      }
    :ask(customer, way, _) =>
      is_accepted == (way.start == before and before.is_waiting(customer)) and after == before
    :show_tear(way, _) => is_accepted == (way.start == before) and after == before
    :check(seen, _) => is_accepted == (seen == before) and after == before
    else => after == before
  }
}

spec fn can_tear_off(customer: Int, seen: [Cell], marks: [Mark], counter: Counter) -> Bool {
  seen == pencil.stamps_for(pencil.showing(marks, counter), customer)
    and any path: List<Corner> { outline.frees(path, seen, counter) }
}

// So the new piece has every unsold stamp that's marked for that customer and no other, and nothing
// is sold.
pub proof fn tears_off_just_the_marks(
  customer: Int,
  seen: List<Cell>,
  marks: [Mark],
  before: Counter,
  after: Counter,
) {
  require can_tear_off(customer, seen, marks, before)
  require has_effect(:tear_off(customer, seen), true, before, after)
  claim after.sales == before.sales
  claim any freed in after.pieces {
    not before.pieces.has(freed) and every stamp: Cell {
      freed.has(stamp)
        == (marks.has(Mark { customer, stamp }) and before.pieces.any(piece => piece.has(stamp)))
    }
  }

  prove seen.size > 0
  prove before.is_waiting(customer)
  prove every stamp: Cell {
    if marks.has(Mark { customer, stamp }) and before.pieces.any(piece => piece.has(stamp)) {
      pencil.showing(marks, before).has(Mark { customer, stamp }) and seen.has(stamp)
    }
  }

  prove every stamp: Cell {
    seen.has(stamp)
      == (marks.has(Mark { customer, stamp }) and before.pieces.any(piece => piece.has(stamp)))
  }

  prove outline.is_among(seen, after.pieces) and not outline.is_among(seen, before.pieces)
}

spec fn agree_with(wishes: [Wish], way: Way) -> Bool {
  every customer, wish in wishes {
    if way.start.is_waiting(customer) {
      any sale in way.end.sales {
        sale.customer == customer and wish.is_for(sale, way.start.sheet)
      }
    }
  }
}

// Returns false if the change was refused.
pub fn apply(edit progress: Progress, change: Change, sheet: Sheet) -> Bool {
  spec before = counter_left_by(old progress.moves, sheet)
  claim has_effect(change, result, before, counter_left_by(progress.moves, sheet))
  claim result or progress == old progress

  // Nothing lowers the count of hints, and only a hint raises it, by one at most.
  spec is_hint = change is :ask(_, _, _) | :show_tear(_, _) | :check(_, _)
  claim 0 <= progress.hint_count() - (old progress).hint_count() <= if is_hint { 1 } else { 0 }

  // Only asking for a clue or a tear changes the saved clues. No tear, sale, check or fresh sheet
  // changes a mark either.
  claim change is :ask(_, _, _) | :show_tear(_, _)
    or progress.wishes_at_last_hint == old progress.wishes_at_last_hint
      and progress.clues_paid_for == old progress.clues_paid_for
  claim if change is :play(_) | :tear_off(_, _) | :check(_, _) | :take_fresh_sheet(_) {
    progress.marks == old progress.marks
  }

  // Stamps are torn off exactly when they're that customer's marks, and one tear can free them.
  claim if change is :tear_off(customer, seen) {
    result == can_tear_off(customer, seen, old progress.marks, before)
  }

  // After a clue or a tear, each waiting customer wishes for just what its way sells them.
  claim if result and change is :ask(_, way, answers) | :show_tear(way, answers) {
    progress.wishes_at_last_hint.size == answers.size
      and agree_with(progress.wishes_at_last_hint, way)
  }

  // A red line is drawn only by asking for a tear. It stays until the pieces change, or a clue
  // follows a way that it would cut.
  claim if result {
    progress.red_line() == match change {
      :show_tear(way, _) => way.first_tear()
      :ask(_, way, _) => if hint_rules.would_cut(old progress, way) {
        none
      } else {
        (old progress).red_line()
      }
      :play(_) | :tear_off(_, _) => none
      :take_fresh_sheet(_) if not (old progress.moves).is_empty() => none
      else => (old progress).red_line()
    }
  }

  (moves, marks) = (progress.moves, progress.marks)
  if not make(edit progress, change, sheet) { return false }
  progress.known = hint_prices.still_known(progress, moves, marks, sheet)
  true
}

fn make(edit progress: Progress, change: Change, sheet: Sheet) -> Bool {
  match change {
    :play(move) => return move_rules.play(edit progress, move, sheet)
    :tear_off(customer, seen) => return move_rules.tear_off(edit progress, customer, seen, sheet)
    :mark(added, counter) => return pencil.add(edit progress.marks, added, counter)
    :rub_out(stamp) => pencil.rub_out(edit progress.marks, stamp)
    :ask(customer, way, answers) =>
      return hint_rules.ask(edit progress, customer, way, answers, sheet)
    :show_tear(way, answers) => return hint_rules.show_tear(edit progress, way, answers, sheet)
    :check(seen, is_spoiled) => return hint_rules.check(edit progress, seen, is_spoiled, sheet)
    :take_fresh_sheet(given_up) =>
      return move_rules.take_fresh_sheet(edit progress, given_up, sheet)
  }

  true
}
