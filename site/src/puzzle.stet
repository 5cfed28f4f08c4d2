// Makes each day's sheets. Everyone gets the same ones on the same date.
import random { Rng }
import time { Date }
import ./counter { Move, Sale, fills_order, played, replay }
import ./cutting { Cutting }
import ./grid { Corner }
import ./issues { Issue }
import ./piece { Piece }
import ./sheet { Sheet, Side }

// A day has three sheets, each larger than the last.
pub table Shift | title: Str | columns: Side | rows: Side | max_turns: Int {
  morning       | "Morning"  | 4             | 3          | 2
  noon          | "Noon"     | 5             | 4          | 2
  evening       | "Evening"  | 6             | 5          | 3
}

// The queues that may come to each shift. Each of them wants as many stamps as the sheet has.
fn Shift.queues(self) -> List<List<Int>> {
  match self {
    :morning => [[3, 4, 5]]
    :noon => [[4, 5, 5, 6], [3, 5, 6, 6], [4, 4, 6, 6]]
    :evening => [[3, 4, 5, 6, 6, 6], [4, 4, 5, 5, 6, 6], [3, 5, 5, 5, 6, 6]]
  }
}

// `tears` and `answers` are what the sheet was made from.
pub type Puzzle {
  pub readonly date: Date,
  pub readonly shift: Shift,
  pub readonly issue: Issue,
  pub readonly sheet: Sheet,
  pub readonly tears: List<List<Corner>>,
  pub readonly answers: List<Sale>,
}
  claim is_made_from(@sheet, @tears, @answers)

spec fn is_made_from(sheet: Sheet, tears: [List<Corner>], answers: [Sale]) -> Bool {
  // There's an answer for each customer, in the queue's order, and it fills their order.
  answers.size == sheet.orders.size
    and (every at, answer in answers {
      answer.customer == at and fills_order(sheet, at, answer.piece, answer.word)
    })
    // The tears are legal, and the answers are just the pieces that they leave.
    and played(sheet, tearing(tears)) is some(torn)
    and torn.pieces.size == answers.size
    and (every answer in answers { torn.pieces.has(answer.piece) })
    and (every piece in torn.pieces {
      any answer in answers { answer.piece == piece }
    })
    // Selling those serves everyone, with nothing left.
    and played(sheet, tearing(tears) + selling(answers)) is some(sold)
    and sold.sales == answers
    and sold.is_cleared()
}

// Tries the tears and the answers, by playing them through the rules.
fn clears(sheet: Sheet, tears: [List<Corner>], answers: [Sale]) -> Bool {
  claim if result { is_made_from(sheet, tears, answers) }

  torn = replay(sheet, tearing(tears)) else return false
  sold = replay(sheet, tearing(tears) + selling(answers)) else return false
  answers.map(answer => answer.customer) == List.filled_by(sheet.orders.size, at => at)
    and torn.pieces.size == answers.size
    and answers.all(answer => torn.pieces.has(answer.piece))
    and torn.pieces.all(piece => answers.any(answer => answer.piece == piece))
    and sold.sales == answers
    and sold.is_cleared()
}

fn tearing(tears: [List<Corner>]) -> List<Move> { tears.map(path => Move.tear(path)) }

fn selling(sales: [Sale]) -> List<Move> {
  sales.map(sale => Move.sell(sale.customer, sale.piece.cells[0], sale.word))
}

pub fn Puzzle.daily(date: Date, shift: Shift) -> Puzzle {
  claim result.date == date and result.shift == shift

  number = Int(date.day_number()) * Shift.all.size + Int(shift)
  var rng = random.new(number)

  // `below` and `shuffle` are promised to stay the same between Stet's releases, and `choice`
  // isn't.
  queues = shift.queues()
  orders = queues[rng.below(queues.size)]
  make(date, shift, issue_numbered(number), orders, edit rng)
}

// The issues come round in a shuffled order, so that none is used twice before all have been.
fn issue_numbered(number: Int) -> Issue {
  var order = Issue.all.list()
  var rng = random.new(number.floor_div(order.size))
  rng.shuffle(edit order)
  order[number.floor_mod(order.size)]
}

// The sheet is torn up while it's blank, and then a word is scattered over each piece.
fn make(date: Date, shift: Shift, issue: Issue, orders: [Int], edit rng: Rng) -> Puzzle {
  blank = Piece.whole(shift.columns, shift.rows)
  cut = cutting.cut(blank, orders, shift.max_turns, edit rng) else panic("the queue can't be cut")
  answers = choose_words(issue, cut, edit rng)
  letters = print_letters(shift, answers, edit rng)
  sheet = Sheet {
    columns: shift.columns,
    rows: shift.rows,
    letters,
    orders,
    max_turns: shift.max_turns,
  }

  if not clears(sheet, cut.tears, answers) { panic("the answers don't fill the orders") }
  Puzzle { date, shift, issue, sheet, tears: cut.tears, answers }
}

// Customers queue with the shortest order first, so the pieces are dealt out in that order.
fn choose_words(issue: Issue, cut: Cutting, edit rng: Rng) -> List<Sale> {
  var unused = issue.words(), answers = List<Sale>()
  rng.shuffle(edit unused)
  for customer, piece in cut.pieces.sorted_by(piece => piece.size()) {
    at = unused.find_where(word => word.size == piece.size()) else panic("the issue is too short")
    answers.push(Sale { customer, piece, word: unused.remove(at) })
  }

  answers
}

fn print_letters(shift: Shift, answers: [Sale], edit rng: Rng) -> List<u8> {
  var letters = List.filled(shift.columns * shift.rows, u8(' '))
  for answer in answers {
    var scrambled = answer.word.bytes.list()
    rng.shuffle(edit scrambled)
    for at, cell in answer.piece.cells {
      letters[cell.row * shift.columns + cell.column] = scrambled[at]
    }
  }

  letters
}
