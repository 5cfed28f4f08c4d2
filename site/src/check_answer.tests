import ./helpers { cell, path, puzzle_on }

test "the first tear that left no way is blamed, and sales aren't numbered" {
  moves: List<Move> = [
    :tear(path(3, 0, "DDRURR")),
    :sell(1, cell(3, 0), "LILY"),
    :tear(path(1, 0, "DDDDD")),
    :tear(path(1, 4, "RRRD")),
  ]
  answer = blame(puzzle_on("2027-03-01", :evening), moves[..each(3, 4)])
  expect answer == :spoiled_by(2, path(1, 0, "DDDDD"))
  expect answer.text() == "Tear 2 spoiled this sheet."
}
