import ./helpers { path, puzzle_on }
import ./puzzle { Puzzle }

fn own_parts(puzzle: Puzzle) -> List<Part> {
  puzzle.answers.map(answer => Part { customer: answer.customer, cells: answer.piece.cells })
}

test "the sheet's own pieces make a way, which starts with its shortest tear" {
  puzzle = puzzle_on("2027-03-01", :morning)
  way = Way.through(own_parts(puzzle), Counter(puzzle.sheet), puzzle.issue) else panic("no way")
  expect way.first_tear() == path(1, 3, "URRR") and way.moves.size == 5
  expect [0, 1, 2].map(customer => way.sale_to(customer).word) == ["JAM", "PEAR", "LEMON"]
}

test "parts make no way if one has been torn through, or someone is left out" {
  puzzle = puzzle_on("2027-03-01", :morning)
  var counter = Counter(puzzle.sheet)
  expect Way.through(own_parts(puzzle)[1..], counter, puzzle.issue) is none
  counter.tear(path(1, 0, "DDD"))
  expect Way.through(own_parts(puzzle), counter, puzzle.issue) is none
}
