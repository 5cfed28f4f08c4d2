fn cleared(puzzle: Puzzle, customers: Int) -> Counter {
  var counter = Counter(puzzle.sheet)
  for corners in puzzle.tears { counter.tear(corners) }
  for answer in puzzle.answers[..customers] {
    counter.sell(answer.customer, answer.piece.cells[0], answer.word)
  }

  counter
}

test "a stamp is earned once, by clearing the whole of its own sheet" {
  date = Date.parse("2027-03-01") else panic("that's a date")
  (morning, noon) = (Puzzle.daily(date, :morning), Puzzle.daily(date, :noon))
  var album = Album()
  album.add(morning, cleared(morning, 2))
  album.add(noon, cleared(morning, 3))
  expect album.entries == [] and album.next_shift(date) == :morning
  for _ in 0..2 { album.add(morning, cleared(morning, 3)) }
  expect album.entries == [Entry { date, shift: :morning, issue: :orchard }]
  expect album.next_shift(date) == :noon
}
