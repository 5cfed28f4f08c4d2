import time { Date }
import ./helpers { path }
import ./puzzle { Shift }

fn puzzle_of(days_later: Int, shift: Shift) -> Puzzle {
  date = Date.parse("2027-03-01")?.plus_days(days_later) else panic("that's a date")
  Puzzle.daily(date, shift)
}

test "following the shown tears clears the sheet" {
  set_time_limit(2m)
  puzzle = puzzle_of(each(0..20), each(Shift.all))
  var counter = Counter(puzzle.sheet)
  while next_tear(puzzle, counter) is some(corners) { counter.tear(corners) }
  for answer in puzzle.answers {
    counter.sell(answer.customer, answer.piece.cells[0], answer.word)
  }

  expect counter.is_cleared()
}

test "no tear is shown once an answer has been torn through" {
  puzzle = puzzle_of(0, :morning)
  var counter = Counter(puzzle.sheet)
  counter.tear(path(1, 0, "DDD"))
  expect not keeps_to_plan(puzzle, counter) and next_tear(puzzle, counter) is none
}

test "nobody hopes for a word that someone else has bought" {
  puzzle = puzzle_of(0, :evening)
  var counter = Counter(puzzle.sheet)
  for corners in puzzle.tears { counter.tear(corners) }

  // The last three customers all want six letters.
  [.., first, second, third] = puzzle.answers else panic("there are six")
  expect wish_of(3, puzzle, counter) == first
  counter.sell(4, first.piece.cells[0], first.word)
  expect wish_of(3, puzzle, counter) == second
  counter.sell(5, second.piece.cells[0], second.word)
  expect wish_of(3, puzzle, counter) == third
}
