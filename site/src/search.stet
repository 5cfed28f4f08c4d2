// Looks through every way to clear a counter, for the one that the hints should follow.
import ./counter { Counter }
import ./issues { Issue }
import ./lots { Lot }
import ./pencil { Mark }
import ./puzzle { Puzzle }
import ./seams
import ./stamp_set { StampSet }
import ./way { Part, Way }
import ./wishes { Wish }

// What the player's pencil plan comes to, on a sheet that can still be cleared.
pub type PlanVerdict = works | too_many_turns | leaves_someone_out

// There's no verdict if there's no plan.
pub data Choice { way: Way, verdict: PlanVerdict? }

// An order that's marked in full.
pub data Planned { customer: Int, stamps: StampSet }

data Preferences { plan: List<Planned>, wishes: List<Wish>, own_pieces: List<StampSet> }

pub fn has_way(counter: Counter, issue: Issue) -> Bool {
  found = lots.on(counter, issue)
  sharings_of(counter, found).any(sharing => can_be_torn(counter, found, sharing))
}

// Returns none if the sheet is spoiled.
pub fn choose(puzzle: Puzzle, counter: Counter, marks: [Mark], wishes: [Wish]) -> Choice? {
  claim if result is some(choice) { choice.way.start == counter }

  found = lots.on(counter, puzzle.issue)
  plan = plan_in(marks, counter)
  own_pieces = puzzle.answers.map(answer => stamp_set.of(answer.piece.cells, counter.sheet))
  var preferences = Preferences { plan, wishes, own_pieces }, verdict: PlanVerdict? = none
  if not plan.is_empty() {
    fitting =
      found.filter(lot => plan.all(it => lot.stamps == it.stamps or lot.stamps & it.stamps == 0))
    sharings = sharings_of(counter, fitting)
    if best_of(sharings, fitting, counter, preferences) is some(parts) {
      return Choice { way: tried(parts, counter, puzzle.issue), verdict: :works }
    }

    verdict = if sharings.is_empty() { :leaves_someone_out } else { :too_many_turns }
    preferences.plan = []
  }

  parts = try best_of(sharings_of(counter, found), found, counter, preferences)
  Choice { way: tried(parts, counter, puzzle.issue), verdict }
}

fn tried(parts: [Part], counter: Counter, issue: Issue) -> Way {
  Way.through(parts, counter, issue) else panic("the parts that were found don't clear the sheet")
}

pub fn plan_in(marks: [Mark], counter: Counter) -> List<Planned> {
  in_sight = pencil.showing(marks, counter)
  counter.waiting()
    .map(customer => Planned {
      customer,
      stamps: stamp_set.of(pencil.stamps_for(in_sight, customer), counter.sheet),
    })
    .filter(it => it.stamps.count_ones() == counter.sheet.orders[it.customer])
}

fn sharings_of(counter: Counter, found: [Lot]) -> List<List<Int>> {
  unsold = stamp_set.of(counter.pieces.flat_map(piece => piece.cells), counter.sheet)
  lots.sharings(found, unsold, counter.waiting().map(customer => counter.sheet.orders[customer]))
}

fn can_be_torn(counter: Counter, found: [Lot], sharing: [Int]) -> Bool {
  seams.can_be_torn(counter, sharing.map(at => found[at].stamps))
}

// What it's worth that this customer has this lot. Each preference is a digit, in a base so large
// that no number of customers can carry from one to the next. A way of the sheet's own pieces is
// all on theme, so those only have to settle ties.
fn Preferences.merit(self, lot: Lot, customer: Int) -> Int {
  strongest_first = [
    @plan.has(Planned { customer, stamps: lot.stamps }),
    @wishes[customer].is_kept_by(lot.word, lot.stamps),
    lot.is_on_theme,
    @own_pieces.has(lot.stamps),
    @own_pieces[customer] == lot.stamps,
  ]

  var merit = 0
  for is_met in strongest_first {
    merit = merit * (@wishes.size + 1) + if is_met { 1 } else { 0 }
  }

  merit
}

// Someone who'd buy a lot.
data Bid { customer: Int, merit: Int }

// `customers` has a buyer for each of a sharing's lots.
data Deal { customers: List<Int>, merit: Int }

// Returns the sharing of most merit that can be torn, or the first of several.
fn best_of(
  sharings: [List<Int>],
  found: [Lot],
  counter: Counter,
  preferences: Preferences,
) -> List<Part>? {
  waiting = counter.waiting()
  bids = found.map(lot => {
    buyers = waiting.filter(customer => counter.sheet.orders[customer] == lot.word.size)
    buyers.map(customer => Bid { customer, merit: preferences.merit(lot, customer) })
  })

  // Most sharings would lose even if each lot went to its best buyer, and those needn't be dealt.
  top_merits = bids.map(it => it.map(bid => bid.merit).max() else panic("a lot has a buyer"))
  var best: List<Part>? = none, to_beat = -1
  for sharing in sharings {
    if sharing.sum(at => top_merits[at]) <= to_beat { continue }
    deal = best_deal(sharing, bids, Deal { customers: [], merit: 0 })
    if deal.merit <= to_beat or not can_be_torn(counter, found, sharing) { continue }
    to_beat = deal.merit
    best = List.filled_by(sharing.size, at => Part {
      customer: deal.customers[at],
      cells: stamp_set.cells_in(found[sharing[at]].stamps, counter.sheet),
    })
  }

  best
}

// Finishes a deal in the best way. Only customers who want the same length leave any choice.
fn best_deal(sharing: [Int], bids: [List<Bid>], begun: Deal) -> Deal {
  lot = sharing.get(begun.customers.size) else return begun
  bids[lot]
      .filter(bid => not begun.customers.has(bid.customer))
      .map(bid => best_deal(sharing, bids, Deal {
        customers: copy begun.customers + [bid.customer],
        merit: begun.merit + bid.merit,
      }))
      .max_by(deal => deal.merit)
    else panic("a sharing has a lot for each order")
}
