import time { Date }
import ./counter { Move }
import ./helpers { path }
import ./puzzle { Shift }

fn puzzle_of(days_later: Int, shift: Shift) -> Puzzle {
  date = Date.parse("2027-03-01")?.plus_days(days_later) else panic("that's a date")
  Puzzle.daily(date, shift)
}

test "following the shown tears clears the sheet" {
  set_time_limit(2m)
  puzzle = puzzle_of(each(0..20), each(Shift.all))
  var counter = Counter(puzzle.sheet)
  while next_tear(puzzle, counter) is some(corners) { counter.tear(corners) }
  for answer in puzzle.answers {
    counter.sell(answer.customer, answer.piece.cells[0], answer.word)
  }

  expect counter.is_cleared()
}

test "no tear is shown once an answer has been torn through" {
  puzzle = puzzle_of(0, :morning)
  var counter = Counter(puzzle.sheet)
  counter.tear(path(1, 0, "DDD"))
  expect not keeps_to_plan(puzzle, counter) and next_tear(puzzle, counter) is none
}

test "nobody hopes for a word that someone else has bought" {
  puzzle = puzzle_of(0, :evening)
  var counter = Counter(puzzle.sheet)
  for corners in puzzle.tears { counter.tear(corners) }

  // The last three customers all want six letters.
  [.., first, second, third] = puzzle.answers else panic("there are six")
  expect wish_of(3, puzzle, counter) == first
  counter.sell(4, first.piece.cells[0], first.word)
  expect wish_of(3, puzzle, counter) == second
  counter.sell(5, second.piece.cells[0], second.word)
  expect wish_of(3, puzzle, counter) == third
}

// Makes one of the tears that keep every answer whole, or sells an answer to anyone who'd take it.
fn stay_on_plan(edit counter: Counter, puzzle: Puzzle, choice: Int) {
  tears = counter.pieces.flat_map(piece => piece.tears(puzzle.sheet.max_turns))
  candidates = tears
      .filter(corners => puzzle.answers.all(answer => not cuts(corners, answer.piece)))
      .map(corners => Move.tear(corners))
    + counter.waiting().flat_map(customer => {
      puzzle.answers.map(answer => Move.sell(customer, answer.piece.cells[0], answer.word))
    })

  legal = candidates.filter_map(move => counter.after(move))
  if not legal.is_empty() { counter = legal[choice % legal.size] }
}

test "the hints lead on from any good start, whoever has bought which word" (
  days_later: u8,
  shift: Shift,
  start: [u8; 10],
) {
  set_time_limit(2m)
  puzzle = puzzle_of(days_later, shift)
  var counter = Counter(puzzle.sheet)
  for choice in start[..puzzle.answers.size + days_later % 4] {
    stay_on_plan(edit counter, puzzle, choice)
  }

  while next_tear(puzzle, counter) is some(corners) { counter.tear(corners) }

  // The wishes are all taken first, so no two may be for the same piece.
  wishes = counter.waiting().map(customer => (customer, wish_of(customer, puzzle, counter)))
  for (customer, wish) in wishes { counter.sell(customer, wish.piece.cells[0], wish.word) }
  expect counter.is_cleared()
}
