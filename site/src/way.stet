// A way to clear the sheet. The search only proposes parts, and they become a Way by being torn and
// sold under the rules.
import ./counter { Counter, Move, Sale }
import ./grid { Cell, Corner, runs_between }
import ./holes { is_uncut }
import ./issues { Issue }
import ./prospects { best_word }

// The tears come first, and then the sales.
pub type Way {
  pub readonly start: Counter,
  pub readonly moves: List<Move>,
  pub readonly end: Counter,
}
  claim played_on(@start, @moves) == @end and @end.is_cleared()

// The stamps that a customer is to have.
pub data Part { customer: Int, cells: List<Cell> }

// Makes each move in turn, and is none if one is against the rules.
pub spec fn played_on(start: Counter, moves: [Move]) -> Counter? {
  last = moves.last() else return start
  (try played_on(start, moves[..moves.size - 1])).after(last)
}

// Returns none unless tearing out these parts and selling them clears the sheet.
pub fn Way.through(parts: [Part], start: Counter, issue: Issue) -> Way? {
  claim if result is some(way) { way.start == start }

  var moves = List<Move>(), now = start
  while next_tear(now, parts) is some(path) {
    invariant played_on(start, moves) == now

    now = try now.after(:tear(path))
    moves.push(:tear(path))
  }

  for part in parts {
    invariant played_on(start, moves) == now

    word = try best_word(start.sheet.letters_at(part.cells), issue)
    sale = Move.sell(part.customer, try part.cells.first(), word)
    now = try now.after(sale)
    moves.push(sale)
  }

  if now.is_cleared() { Way { start, moves, end: now } } else { none }
}

// There's none if each piece is ready to sell.
pub fn Way.first_tear(self) -> List<Corner>? {
  // It's legal, and the rest of the way clears what it leaves, with the very same sales.
  claim if result is some(path) {
    @start.after(:tear(path)) is some(torn) and played_on(torn, @moves[1..]) == @end
  }

  some(:tear(path)) = @moves.first() else return none
  proof starts_with_its_first_move(@start, @moves)
  path
}

proof fn starts_with_its_first_move(start: Counter, moves: [Move]) {
  require moves.size > 0
  claim match start.after(moves[0]) {
    some(next) => played_on(start, moves) == played_on(next, moves[1..])
    none => played_on(start, moves) is none
  }

  if moves.size > 1 { starts_with_its_first_move(start, moves[..moves.size - 1]) }
}

pub fn Way.sale_to(self, customer: Int) -> Sale {
  claim @end.sales.has(result) and result.customer == customer

  @end.sale_to(customer) else panic("a way serves everyone")
}

// The shortest legal tear that keeps every part whole, in the first piece that has one.
fn next_tear(counter: Counter, parts: [Part]) -> List<Corner>? {
  claim if result is some(path) {
    counter.can_tear(path) and every part in parts { is_uncut(part.cells, path) }
  }

  for piece in counter.pieces {
    if parts.count(part => part.cells.any(cell => piece.has(cell))) < 2 { continue }
    for path in piece.tears(counter.sheet.max_turns).sorted_by(path => path.size) {
      if parts.all(part => not cuts(path, part.cells)) { return path }
    }
  }

  none
}

pub fn cuts(path: [Corner], cells: [Cell]) -> Bool {
  cells.any(a => cells.any(b => a.touches(b) and runs_between(path, a, b)))
}
