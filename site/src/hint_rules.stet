// What a check, a red line and a clue do to a sheet's progress. Each is refused, and returns false,
// unless it's about the counter that's saved. hint_prices.stet says which of them are free.
import ./counter { Counter, Sale }
import ./hint_prices
import ./pencil { Mark }
import ./progress { Known, Progress, RedLine, counter_after }
import ./search { plan_in }
import ./sheet { Sheet }
import ./stamp_set
import ./way { Way, cuts }

pub fn check(edit progress: Progress, seen: Counter, is_spoiled: Bool, sheet: Sheet) -> Bool {
  if seen != counter_after(progress.moves, sheet) { return false }
  told: Known = if is_spoiled { :spoiled } else { :can_be_cleared }
  if not hint_prices.is_check_free(progress, told) { progress.checks_paid_for += 1 }
  progress.known = told
  true
}

pub fn show_tear(edit progress: Progress, way: Way, answers: [Sale], sheet: Sheet) -> Bool {
  if way.start != counter_after(progress.moves, sheet) { return false }
  follow(edit progress, way, answers)
  (path, plan) = (way.first_tear(), plan_in(progress.marks, way.start))
  if not hint_prices.is_red_line_free(progress, path, plan) { progress.red_lines_paid_for += 1 }
  progress.last_red_line = path.map(corners => RedLine { path: corners, plan })
  true
}

// Takes a customer's next clue.
pub fn ask(
  edit progress: Progress,
  customer: Int,
  way: Way,
  answers: [Sale],
  sheet: Sheet,
) -> Bool {
  if way.start != counter_after(progress.moves, sheet) or not way.start.is_waiting(customer) {
    return false
  }

  follow(edit progress, way, answers)
  if not hint_prices.is_next_clue_free(progress.wishes_at_last_hint, customer, way.start) {
    progress.clues_paid_for.push(customer)
  }

  edit wish = progress.wishes_at_last_hint[customer]
  wish = wish.with_next_clue()
  if wish.told == :stamps {
    piece = way.sale_to(customer).piece
    progress.marks.retain(mark => mark.customer != customer and not piece.has(mark.stamp))
    progress.marks.append(piece.cells.map(stamp => Mark { customer, stamp }))
  }

  // A red line that agrees with this way suits the pencil plan as it now stands.
  if would_cut(progress, way) { progress.last_red_line = none }
  if edit progress.last_red_line is some(it) { it.plan = plan_in(progress.marks, way.start) }
  true
}

// Whether the last red line would cut a piece that the way sells.
pub fn would_cut(progress: Progress, way: Way) -> Bool {
  progress.last_red_line is some(it) and way.end.sales.any(sale => cuts(it.path, sale.piece.cells))
}

// Withdraws each clue that the way doesn't keep. A served customer's stays out of sight, as their
// marks do.
fn follow(edit progress: Progress, way: Way, answers: [Sale]) {
  sheet = way.start.sheet
  held = progress.wishes_on(way.start, answers)
  progress.wishes_at_last_hint = List.filled_by(held.size, customer => {
    wish = held[customer]
    if way.start.is_waiting(customer) { wish.led_to(way.sale_to(customer), sheet) } else { wish }
  })

  progress.sales_at_last_hint = way.start.sales.size
  for customer, wish in held {
    if wish.told == :stamps and progress.wishes_at_last_hint[customer].told == :nothing {
      pencil.withdraw(edit progress.marks, customer, stamp_set.cells_in(wish.stamps, sheet))
    }
  }
}
