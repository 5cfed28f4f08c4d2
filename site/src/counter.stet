// The clerk's counter: the pieces that lie on it, and those that have been sold.
import ./grid { Cell, Corner, runs_between }
import ./piece { Fault, Piece }
import ./sheet { Sheet }
import ./words

// A customer is known by their place in the sheet's orders.
pub data Sale { customer: Int, piece: Piece, word: Text }

pub type Refusal = no_such_piece | not_waiting | wrong_length | not_a_word

// A sale names its piece by any stamp in it.
pub type Move = tear(path: List<Corner>) | sell(customer: Int, stamp: Cell, word: Text)

pub type Counter {
  pub readonly sheet: Sheet,
  pub readonly pieces: List<Piece>,
  pub readonly sales: List<Sale>,
}
  // Each stamp of the sheet is in exactly one place, and there are no others.
  claim every cell: Cell {
    @pieces.sum(piece => piece.cells.count_of(cell))
        + @sales.sum(sale => sale.piece.cells.count_of(cell))
      == if @sheet.has(cell) { 1 } else { 0 }
  }
  // Every customer got what they asked for, and nobody was served twice.
  claim every sale in @sales { fills_order(@sheet, sale.customer, sale.piece, sale.word) }
  claim every later in 0..@sales.size {
    every earlier in 0..later { @sales[earlier].customer != @sales[later].customer }
  }

// The piece's stamps rearrange into a listed word of the length that the customer wants.
pub spec fn fills_order(sheet: Sheet, customer: Int, piece: Piece, word: Text) -> Bool {
  sheet.orders.get(customer) == word.size
    and words.listed.has(word)
    and is_permutation(piece.cells.map(cell => sheet.printed_at(cell)), word.bytes)
}

// Each of the later pieces lies within one of the earlier ones.
spec fn nothing_is_rejoined(earlier: [Piece], later: [Piece]) -> Bool {
  every part in later { lies_within(part, earlier) }
}

// Two stamps that were joined are still in one piece, unless the path ran between them.
spec fn is_parted_only_along(path: [Corner], earlier: [Piece], later: [Piece]) -> Bool {
  every whole in earlier {
    every a in whole.cells {
      every b in whole.cells {
        if a.touches(b) and not runs_between(path, a, b) {
          any part in later { part.cells.has(a) and part.cells.has(b) }
        }
      }
    }
  }
}

// The later pieces include these two, and no others are new.
pub spec fn gains_just(first: Piece, second: Piece, earlier: [Piece], later: [Piece]) -> Bool {
  later.has(first)
    and later.has(second)
    and every part in later { part == first or part == second or earlier.has(part) }
}

pub spec fn lies_within(part: Piece, pieces: [Piece]) -> Bool {
  any whole in pieces {
    every cell in part.cells { whole.cells.has(cell) }
  }
}

pub fn Counter.new(take sheet: Sheet) -> Counter {
  claim result.sheet == sheet and result.pieces.size == 1 and result.sales.is_empty()

  Counter { pieces: [sheet.whole()], sheet, sales: [] }
}

pub fn Counter.sale_to(self, customer: Int) -> read Sale? {
  @sales.first_where(sale => sale.customer == customer)
}

pub fn Counter.is_waiting(self, customer: Int) -> Bool {
  0 <= customer < @sheet.orders.size and @sales.all(sale => sale.customer != customer)
}

pub fn Counter.waiting(self) -> List<Int> {
  claim every customer: Int {
    result.count_of(customer) == if @is_waiting(customer) { 1 } else { 0 }
  }

  List.filled_by(@sheet.orders.size, customer => customer).filter(it => @is_waiting(it))
}

pub fn Counter.stamps_left(self) -> Int { @pieces.sum(piece => piece.size()) }

// The day's goal.
pub fn Counter.is_cleared(self) -> Bool {
  claim result
    == (@pieces.is_empty() and every customer in 0..@sheet.orders.size {
      any sale in @sales { sale.customer == customer }
    })

  for customer in 0..@sheet.orders.size {
    if @is_waiting(customer) { return false }
  }

  @pieces.is_empty()
}

// The path is a legal tear of one of the pieces.
pub spec fn Counter.can_tear(self, path: [Corner]) -> Bool {
  any torn in @pieces { piece.is_tear(torn, path, @sheet.max_turns) }
}

// No stamp is in two pieces.
pub proof fn is_in_one_piece(counter: Counter, stamp: Cell, one: Int, other: Int) {
  require 0 <= one < counter.pieces.size, 0 <= other < counter.pieces.size
  require counter.pieces[one].has(stamp), counter.pieces[other].has(stamp)
  claim one == other
}

// Returns the position of the piece that a path's first step goes into.
pub fn Counter.piece_under(self, path: [Corner]) -> Int? {
  claim if result is some(at) { 0 <= at < @pieces.size }
  claim every at, torn in @pieces {
    if piece.is_tear(torn, path, @sheet.max_turns) { result == at }
  }

  [from, to, ..] = path else return none

  // No stamp is in two pieces, so no line of perforations is.
  prove every one, torn in @pieces {
    every other, also in @pieces {
      if torn.is_perforated(from, to) and also.is_perforated(from, to) { one == other }
    }
  }

  @pieces.find_where(piece => piece.is_perforated(from, to))
}

pub fn Counter.fault_in(self, path: [Corner]) -> Fault? {
  claim (result is none) == @can_tear(path)

  at = @piece_under(path) else return :off_perforations
  @pieces[at].fault_in(path, @sheet.max_turns)
}

// The two pieces that a tear would make, or none if it isn't legal.
pub fn Counter.halves_after(self, path: [Corner]) -> (Piece, Piece)? {
  claim (result is not none) == @can_tear(path)

  @pieces[try @piece_under(path)].tear(path, @sheet.max_turns) catch _ { return none }
}

pub fn Counter.tear(edit self, path: [Corner]) {
  claim if fails { identical(self, old self) }
  claim @sheet == old @sheet and @sales == old @sales
  claim if succeeds { @pieces.size == old @pieces.size + 1 }
  claim succeeds == (old self).can_tear(path)
  claim never panics
  claim terminates
  claim nothing_is_rejoined(old @pieces, @pieces)
  claim is_parted_only_along(path, old @pieces, @pieces)
  claim if (old self).halves_after(path) is some((first, second)) {
    gains_just(first, second, old @pieces, @pieces)
  }

  at = @piece_under(path) else fail Fault.off_perforations
  (first, second) = @pieces[at].tear(path, @sheet.max_turns)

  // A pair that the tear missed is in one half or the other. Saying so makes the proof much
  // quicker.
  prove every a in @pieces[at].cells {
    every b in @pieces[at].cells {
      if a.touches(b) and not runs_between(path, a, b) {
        first.cells.has(a) and first.cells.has(b) or second.cells.has(a) and second.cells.has(b)
      }
    }
  }

  @pieces[at] = first
  @pieces.push(second)
}

// Sells the piece that has this stamp. Any listed word will do, if it's the right length.
pub fn Counter.sell(edit self, customer: Int, stamp: Cell, word: Text) {
  claim if fails { identical(self, old self) }
  claim succeeds
    == (old @is_waiting(customer) and any offered in old @pieces {
      offered.has(stamp) and fills_order(@sheet, customer, offered, word)
    })

  claim if succeeds {
    any sold in old @pieces {
      sold.has(stamp) and @sales == old @sales + [Sale { customer, piece: sold, word }]
    }
  }

  claim if succeeds { @pieces.size == old @pieces.size - 1 }
  claim @sheet == old @sheet and nothing_is_rejoined(old @pieces, @pieces)

  at = @pieces.find_where(piece => piece.has(stamp)) else fail Refusal.no_such_piece
  if not @is_waiting(customer) { fail Refusal.not_waiting }
  if word.size != @sheet.orders[customer] { fail Refusal.wrong_length }
  if not words.spelled_by(@sheet.letters_at(@pieces[at].cells)).has(word) {
    fail Refusal.not_a_word
  }

  @sales.push(Sale { customer, piece: @pieces.remove(at), word })
}

// The move is a legal tear, or a sale that fills a waiting customer's order.
pub spec fn Counter.allows(self, move: Move) -> Bool {
  match move {
    :tear(path) => @can_tear(path)
    :sell(customer, stamp, word) => @is_waiting(customer) and any offered in @pieces {
      offered.has(stamp) and fills_order(@sheet, customer, offered, word)
    }
  }
}

// Play has only gone forward since the earlier counter. No sale is undone, and each piece that's
// here now, or has been sold since, came whole out of one piece that was there then.
pub spec fn Counter.follows(self, earlier: Counter) -> Bool {
  @sheet == earlier.sheet
    and earlier.sales.is_prefix_of(@sales)
    and nothing_is_rejoined(earlier.pieces, @pieces)
    and every at in earlier.sales.size..@sales.size {
      lies_within(@sales[at].piece, earlier.pieces)
    }
}

pub fn Counter.after(take self, move: Move) -> Counter? {
  claim (result is not none) == @allows(move)
  claim if result is some(next) { next.follows(self) }
  claim if result is some(next) {
    match move {
      :tear(path) => next.pieces.size == @pieces.size + 1
        and next.sales == @sales
        and is_parted_only_along(path, @pieces, next.pieces)
      :sell(customer, stamp, word) => any sold in @pieces {
        sold.has(stamp) and next.sales == @sales + [Sale { customer, piece: sold, word }]
      }
    }
  }

  var next = self
  match move {
    :tear(path) => next.tear(path) catch _ { return none }
    :sell(customer, stamp, word) => next.sell(customer, stamp, word) catch _ { return none }
  }

  next
}

// Makes each move in turn, starting from a new sheet.
pub spec fn played(sheet: Sheet, moves: [Move]) -> Counter? {
  last = moves.last() else return Counter(sheet)
  (try played(sheet, moves[..moves.size - 1])).after(last)
}

// Returns the counter after these moves on a new sheet, or none if any of them is against the
// rules.
pub fn replay(sheet: Sheet, moves: [Move]) -> Counter? {
  claim if result is some(counter) { counter.sheet == sheet }
  claim result == played(sheet, moves)

  var counter = Counter(sheet)
  for at, move in moves {
    invariant played(sheet, moves[..at]) == counter

    counter = try counter.after(move)
  }

  counter
}

// However many moves are made, none of them takes play back.
pub proof fn play_only_goes_forward(sheet: Sheet, moves: [Move], count: Int) {
  require 0 <= count <= moves.size
  claim if played(sheet, moves) is some(later) {
    played(sheet, moves[..count]) is some(earlier) and later.follows(earlier)
  }

  if count < moves.size {
    all_but_last = moves[..moves.size - 1]
    play_only_goes_forward(sheet, all_but_last, count)
    if played(sheet, moves[..count]) is some(first)
        and played(sheet, all_but_last) is some(second)
        and played(sheet, moves) is some(third) {
      follows_in_turn(first, second, third)
    }
  }
}

pub proof fn follows_itself(counter: Counter) { claim counter.follows(counter) }

proof fn follows_in_turn(first: Counter, second: Counter, third: Counter) {
  require second.follows(first), third.follows(second)
  claim third.follows(first)
}
