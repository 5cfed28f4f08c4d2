// What's saved for one sheet. Only the moves are kept, and the counter is rebuilt from them by the
// rules, so nothing in a browser's storage can put it in a state that the rules don't allow.
import json { Json }
import ./counter { Counter, Move, Sale, played, replay }
import ./grid { Cell, Corner }
import ./hint_prices
import ./old_save
import ./outline
import ./pencil { Mark }
import ./search { Planned, plan_in }
import ./sheet { Sheet }
import ./stamp_set
import ./way { Way, cuts }
import ./wishes { Wish }

// What a check has told the player that still stands, and so is free to hear again.
pub type Known = nothing | can_be_cleared | spoiled

// The line that "Show a tear" drew, with the pencil plan that it took into account. A sale takes it
// off the sheet, but it's kept so that seeing it again is free.
pub data RedLine { path: List<Corner>, plan: List<Planned>, is_drawn: Bool = true }

// The fields are saved in this order.
pub data Progress {
  moves: List<Move> = [],
  marks: List<Mark> = [],

  // This is only the bill, with the number of the customer who gave each clue. What the clues say
  // is in the wishes.
  clues_paid_for: List<Int> = [],
  red_lines_paid_for: Size = 0,
  copies_given_up: Size = 0,
  checks_paid_for: Size = 0,
  known: Known = :nothing,

  // The wishes as the last clue or red line left them, and how many sales this copy had had by
  // then.
  wishes_at_last_hint: List<Wish> = [],
  sales_at_last_hint: Size = 0,
  last_red_line: RedLine? = none,
}

// Players' saves have the names on the right.
pub Progress is Json {
  is_saved = true
  omits_defaults = true
  clues_paid_for as "clues"
  red_lines_paid_for as "tears_shown"
  copies_given_up as "sheets_spoiled"
  checks_paid_for as "checks"
  wishes_at_last_hint as "wishes"
  last_red_line as "shown_tear"
}

// All that a player can do to a sheet. A mark or a check comes with the counter that it was made
// on, and a fresh sheet with the one that the player has given up on. A clue or a tear comes with
// the way that it follows, and the sheet's own answers. Tearing off a customer's marked stamps
// comes with those that the player saw.
pub type Change =
  | play(Move)
  | tear_off(customer: Int, seen: List<Cell>)
  | mark(Mark, Counter)
  | rub_out(Cell)
  | ask(customer: Int, way: Way, answers: List<Sale>)
  | show_tear(way: Way, answers: List<Sale>)
  | check(seen: Counter, is_spoiled: Bool)
  | take_fresh_sheet(given_up: Counter)

// A move is made exactly when it's legal, and pencils and hints leave the stamps alone. A hint is
// given exactly when it's about the counter that's saved.
pub spec fn has_effect(change: Change, is_accepted: Bool, before: Counter, after: Counter) -> Bool {
  match change {
    :play(move) => is_accepted == before.allows(move) and after == (before.after(move) else before)
    :tear_off(_, seen) => if is_accepted {
      any path: List<Corner> {
        outline.frees(path, seen, before) and before.after(:tear(path)) == after
      }
    } else {
      after == before
    }
    :take_fresh_sheet(given_up) => is_accepted == (given_up == before and not before.is_cleared())
      and if is_accepted {
        after.pieces.size == 1 and after.sales.is_empty()
      } else {
        after == before
      }
    :ask(customer, way, _) =>
      is_accepted == (way.start == before and before.is_waiting(customer)) and after == before
    :show_tear(way, _) => is_accepted == (way.start == before) and after == before
    :check(seen, _) => is_accepted == (seen == before) and after == before
    else => after == before
  }
}

spec fn can_tear_off(customer: Int, seen: [Cell], marks: [Mark], counter: Counter) -> Bool {
  seen == pencil.stamps_for(pencil.showing(marks, counter), customer)
    and any path: List<Corner> { outline.frees(path, seen, counter) }
}

// So the new piece has every unsold stamp that's marked for that customer and no other, and nothing
// is sold.
pub proof fn tears_off_just_the_marks(
  customer: Int,
  seen: List<Cell>,
  marks: [Mark],
  before: Counter,
  after: Counter,
) {
  require can_tear_off(customer, seen, marks, before)
  require has_effect(:tear_off(customer, seen), true, before, after)
  claim after.sales == before.sales
  claim any freed in after.pieces {
    not before.pieces.has(freed) and every stamp: Cell {
      freed.has(stamp)
        == (marks.has(Mark { customer, stamp }) and before.pieces.any(piece => piece.has(stamp)))
    }
  }

  prove seen.size > 0
  prove before.is_waiting(customer)
  prove every stamp: Cell {
    if marks.has(Mark { customer, stamp }) and before.pieces.any(piece => piece.has(stamp)) {
      pencil.showing(marks, before).has(Mark { customer, stamp }) and seen.has(stamp)
    }
  }

  prove every stamp: Cell {
    seen.has(stamp)
      == (marks.has(Mark { customer, stamp }) and before.pieces.any(piece => piece.has(stamp)))
  }

  prove outline.is_among(seen, after.pieces) and not outline.is_among(seen, before.pieces)
}

spec fn agree_with(wishes: [Wish], way: Way) -> Bool {
  every customer, wish in wishes {
    if way.start.is_waiting(customer) {
      any sale in way.end.sales {
        sale.customer == customer and wish.is_for(sale, way.start.sheet)
      }
    }
  }
}

// Moves that don't fit the sheet, which only damaged storage could hold, leave it untorn.
pub spec fn counter_left_by(moves: [Move], sheet: Sheet) -> Counter {
  played(sheet, moves) else Counter(sheet)
}

pub fn counter_after(moves: [Move], sheet: Sheet) -> Counter {
  claim result == counter_left_by(moves, sheet)

  replay(sheet, moves) else Counter(sheet)
}

pub fn Progress.apply(edit self, change: Change, sheet: Sheet) -> Bool {
  claim has_effect(
    change,
    result,
    counter_left_by(old @moves, sheet),
    counter_left_by(@moves, sheet),
  )
  claim result or self == old self

  // Nothing lowers the count of hints, and only a hint raises it, by one at most.
  spec is_hint = change is :ask(_, _, _) | :show_tear(_, _) | :check(_, _)
  claim 0 <= @hint_count() - (old self).hint_count() <= if is_hint { 1 } else { 0 }

  // Only asking for a clue or a tear changes the saved clues. No tear, sale, check or fresh sheet
  // changes a mark either.
  claim change is :ask(_, _, _) | :show_tear(_, _)
    or @wishes_at_last_hint == old @wishes_at_last_hint and @clues_paid_for == old @clues_paid_for
  claim if change is :play(_) | :tear_off(_, _) | :check(_, _) | :take_fresh_sheet(_) {
    @marks == old @marks
  }

  // Stamps are torn off exactly when they're that customer's marks, and one tear can free them.
  claim if change is :tear_off(customer, seen) {
    result == can_tear_off(customer, seen, old @marks, counter_left_by(old @moves, sheet))
  }

  // After a clue or a tear, each waiting customer wishes for just what its way sells them.
  claim if result and change is :ask(_, way, answers) | :show_tear(way, answers) {
    @wishes_at_last_hint.size == answers.size and agree_with(@wishes_at_last_hint, way)
  }

  // A red line is drawn only by asking for a tear. It stays until the pieces change, or a clue
  // follows a way that it would cut.
  claim if result {
    @red_line() == match change {
      :show_tear(way, _) => way.first_tear()
      :ask(_, way, _) => if (old self).would_cut(way) { none } else { (old self).red_line() }
      :play(_) | :tear_off(_, _) => none
      :take_fresh_sheet(_) if not (old @moves).is_empty() => none
      else => (old self).red_line()
    }
  }

  (moves, marks) = (@moves, @marks)
  if not @make(change, sheet) { return false }
  @known = hint_prices.still_known(self, moves, marks, sheet)
  true
}

fn Progress.make(edit self, change: Change, sheet: Sheet) -> Bool {
  match change {
    :play(move) => return @play(move, sheet)
    :tear_off(customer, seen) => return @tear_off(customer, seen, sheet)
    :mark(added, counter) => return pencil.add(edit @marks, added, counter)
    :rub_out(stamp) => pencil.rub_out(edit @marks, stamp)
    :ask(customer, way, answers) => return @ask(customer, way, answers, sheet)
    :show_tear(way, answers) => return @show_tear(way, answers, sheet)
    :check(seen, is_spoiled) => return @check(seen, is_spoiled, sheet)
    :take_fresh_sheet(given_up) => return @take_fresh_sheet(given_up, sheet)
  }

  true
}

// Adds the move if it's legal.
fn Progress.play(edit self, move: Move, sheet: Sheet) -> Bool {
  spec before = counter_left_by(old @moves, sheet)
  claim result == before.allows(move)
  claim counter_left_by(@moves, sheet) == (before.after(move) else before)
  claim result or self == old self

  if counter_after(@moves, sheet).after(move) is none { return false }
  if replay(sheet, @moves) is none { @start_again() }
  @moves.push(move)
  match move {
    :tear(_) => @last_red_line = none
    :sell(_, _, _) => if edit @last_red_line is some(it) { it.is_drawn = false }
  }

  true
}

// The tear is worked out here, since one that another tab's play has overtaken might free other
// stamps.
fn Progress.tear_off(edit self, customer: Int, seen: [Cell], sheet: Sheet) -> Bool {
  counter = counter_after(@moves, sheet)
  if seen != pencil.stamps_for(pencil.showing(@marks, counter), customer) { return false }
  path = outline.tear_around(seen, counter) else return false
  @play(:tear(path), sheet)
}

// Stamps can't be rejoined, so the only way back is to throw the sheet away and take another.
fn Progress.take_fresh_sheet(edit self, given_up: Counter, sheet: Sheet) -> Bool {
  if given_up != counter_after(@moves, sheet) or given_up.is_cleared() { return false }
  if @moves.is_empty() { return true }
  @copies_given_up += 1
  @start_again()
  true
}

fn Progress.start_again(edit self) {
  @moves.clear()
  @known = :nothing
  @sales_at_last_hint = 0
  @last_red_line = none
}

fn Progress.check(edit self, seen: Counter, is_spoiled: Bool, sheet: Sheet) -> Bool {
  if seen != counter_after(@moves, sheet) { return false }
  told: Known = if is_spoiled { :spoiled } else { :can_be_cleared }
  if not hint_prices.is_check_free(self, told) { @checks_paid_for += 1 }
  @known = told
  true
}

pub fn Progress.hint_count(self) -> Int {
  @clues_paid_for.size + @red_lines_paid_for + @checks_paid_for
}

pub fn Progress.red_line(self) -> List<Corner>? {
  if @last_red_line is some(it) and it.is_drawn { it.path } else { none }
}

// Whether the last red line would cut a piece that the way sells.
fn Progress.would_cut(self, way: Way) -> Bool {
  @last_red_line is some(it) and way.end.sales.any(sale => cuts(it.path, sale.piece.cells))
}

// What each customer hopes for now, and how much of it they've told.
pub fn Progress.wishes_on(self, counter: Counter, answers: [Sale]) -> List<Wish> {
  var held =
    @saved_wishes(answers.size) else old_save.wishes_from(@clues_paid_for, answers, counter.sheet)
  wishes.catch_up(edit held, counter, @sales_at_last_hint)
  held
}

// There are none until a hint has saved some. A list that doesn't fit the queue is damaged, and
// counts as none.
fn Progress.saved_wishes(self, customers: Int) -> List<Wish>? {
  if @wishes_at_last_hint.size == customers { @wishes_at_last_hint } else { none }
}

// Withdraws each clue that the way doesn't keep. A served customer's stays out of sight, as their
// marks do.
fn Progress.follow(edit self, way: Way, answers: [Sale]) {
  sheet = way.start.sheet
  held = @wishes_on(way.start, answers)
  @wishes_at_last_hint = List.filled_by(held.size, customer => if way.start.is_waiting(customer) {
    held[customer].led_to(way.sale_to(customer), sheet)
  } else {
    held[customer]
  })

  @sales_at_last_hint = way.start.sales.size
  for customer, wish in held {
    if wish.told == :stamps and @wishes_at_last_hint[customer].told == :nothing {
      pencil.withdraw(edit @marks, customer, stamp_set.cells_in(wish.stamps, sheet))
    }
  }
}

fn Progress.show_tear(edit self, way: Way, answers: [Sale], sheet: Sheet) -> Bool {
  if way.start != counter_after(@moves, sheet) { return false }
  @follow(way, answers)
  (path, plan) = (way.first_tear(), plan_in(@marks, way.start))
  if not hint_prices.is_red_line_free(self, path, plan) { @red_lines_paid_for += 1 }
  @last_red_line = path.map(corners => RedLine { path: corners, plan })
  true
}

// Takes a customer's next clue.
fn Progress.ask(edit self, customer: Int, way: Way, answers: [Sale], sheet: Sheet) -> Bool {
  if way.start != counter_after(@moves, sheet) or not way.start.is_waiting(customer) {
    return false
  }

  @follow(way, answers)
  if not hint_prices.is_next_clue_free(@wishes_at_last_hint, customer, way.start) {
    @clues_paid_for.push(customer)
  }

  edit wish = @wishes_at_last_hint[customer]
  wish = wish.with_next_clue()
  if wish.told == :stamps {
    piece = way.sale_to(customer).piece
    @marks.retain(mark => mark.customer != customer and not piece.has(mark.stamp))
    @marks.append(piece.cells.map(stamp => Mark { customer, stamp }))
  }

  // A tear that agrees with this way suits the pencil plan as it now stands.
  if @would_cut(way) { @last_red_line = none }
  if edit @last_red_line is some(it) { it.plan = plan_in(@marks, way.start) }
  true
}
