// Hints, which come from the words and pieces that a sheet was made from.
import ./counter { Counter, Sale, fills_order }
import ./grid { Corner, runs_between }
import ./holes { is_uncut }
import ./piece { Piece }
import ./puzzle { Puzzle }

// A customer gives their word's first letter, then the word, and then its stamps.
pub const last_clue = 3

// The answer that a waiting customer hopes for. If someone else has bought theirs, they hope for
// the one that was meant for that buyer.
pub fn wish_of(customer: Int, puzzle: Puzzle, counter: Counter) -> Sale {
  claim puzzle.answers.has(result)
  claim if counter.sheet == puzzle.sheet {
    fills_order(counter.sheet, customer, result.piece, result.word)
  }

  var wish = puzzle.answers[customer]
  for _ in counter.sales {
    sale = counter.sales.first_where(it => it.word == wish.word) else break
    wish = puzzle.answers[sale.customer]
  }

  wish
}

// A legal tear that keeps every answer whole. There's none if an answer has been broken up already,
// or if each is a piece by itself.
pub fn next_tear(puzzle: Puzzle, counter: Counter) -> List<Corner>? {
  claim if result is some(path) and counter.sheet == puzzle.sheet {
    counter.can_tear(path) and every answer in puzzle.answers { is_uncut(answer.piece.cells, path) }
  }

  if not keeps_to_plan(puzzle, counter) { return none }
  for piece in counter.pieces {
    for path in piece.tears(puzzle.sheet.max_turns).sorted_by(path => path.size) {
      if puzzle.answers.all(answer => not cuts(path, answer.piece)) { return path }
    }
  }

  none
}

fn keeps_to_plan(puzzle: Puzzle, counter: Counter) -> Bool {
  puzzle.answers.all(answer => {
    can_be_had(answer, counter) or counter.sales.any(sale => holds(sale.piece, answer.piece))
  })
}

// Whether the answer's stamps are all in one piece that's still on the counter.
pub fn can_be_had(answer: Sale, counter: Counter) -> Bool {
  counter.pieces.any(piece => holds(piece, answer.piece))
}

fn holds(whole: Piece, part: Piece) -> Bool { part.cells.all(cell => whole.has(cell)) }

fn cuts(path: [Corner], piece: Piece) -> Bool {
  piece.cells.any(a => piece.cells.any(b => a.touches(b) and runs_between(path, a, b)))
}
