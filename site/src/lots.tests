import ./helpers { path, puzzle_on }
import ./prospects { best_word }
import ./puzzle { Shift }

fn all_sharings(counter: Counter, issue: Issue) -> List<Text> {
  found = on(counter, issue)
  stamps = stamp_set.of(counter.pieces.flat_map(piece => piece.cells), counter.sheet)
  sharings(found, stamps, counter.waiting().map(customer => counter.sheet.orders[customer]))
    .map(sharing => sharing.map(at => found[at].word).sorted().join(" "))
}

test "a lot hangs together, and has the word that it would be sold as" {
  puzzle = puzzle_on("2027-03-01", each(Shift.morning, Shift.noon))
  for lot in on(Counter(puzzle.sheet), puzzle.issue) {
    cells = stamp_set.cells_in(lot.stamps, puzzle.sheet)
    expect piece.hang_together(cells) and stamp_set.of(cells, puzzle.sheet) == lot.stamps
    expect best_word(puzzle.sheet.letters_at(cells), puzzle.issue) == lot.word
    expect lot.is_on_theme == puzzle.issue.words().has(lot.word)
  }
}

test "no lot reaches across a tear" {
  puzzle = puzzle_on("2027-03-01", :morning)
  var counter = Counter(puzzle.sheet)
  expect all_sharings(counter, puzzle.issue).has("JAM LEMON PEAR")
  counter.tear(path(1, 0, "DDD"))
  expect all_sharings(counter, puzzle.issue).is_empty()
}

test "a rich evening can be shared out in over 5,000 arrangements" {
  puzzle = puzzle_on("2027-01-23", :evening)
  expect puzzle.sheet.letters == "ERAROTUDDROPRISARLCRAHTOSSELVE".bytes
  expect all_sharings(Counter(puzzle.sheet), puzzle.issue).size > 5000
}
