import random
import ./helpers { cell, orchard, path, puzzle_on }
import ./lots
import ./puzzle { Shift }
import ./stamp_set { StampSet }

const pear = [cell(0, 0), cell(1, 0), cell(0, 1), cell(1, 1)]

fn orchard_after(corners: [Corner]) -> Counter {
  Counter(orchard()).after(:tear(corners)) else panic("that's a tear")
}

test "a tear goes round the stamps, but not along an edge that's there already" {
  expect tear_around(pear, Counter(orchard())) == path(2, 0, "DDLL")
  expect tear_around(pear, orchard_after(path(2, 0, "DDD"))) == path(0, 2, "RR")
}

test "there's no tear round stamps that are a piece already, or that one tear can't free" {
  whole = Counter(orchard())
  expect tear_around(pear, orchard_after(path(2, 0, "DDLL"))) is none
  expect tear_around(pear, orchard_after(path(1, 0, "DDD"))) is none
  expect tear_around([], whole) is none
  expect tear_around([cell(0, 0), cell(0, 0)], whole) is none

  // These would take three turns, reach no edge, and leave three pieces.
  expect tear_around([cell(0, 0), cell(1, 0), cell(0, 1)], whole) is none
  expect tear_around([cell(1, 1), cell(2, 1)], whole) is none
  expect tear_around([cell(1, 0), cell(1, 1), cell(1, 2)], whole) is none
}

// Every piece that one tear can make, found by trying them all.
fn halves_of_every_tear(counter: Counter) -> Set<StampSet> {
  var found = Set<StampSet>()
  for piece in counter.pieces {
    for corners in piece.tears(counter.sheet.max_turns) {
      (first, second) = piece.tear(corners, counter.sheet.max_turns) catch _ { panic("it's legal") }
      for half in [first, second] { found.add(stamp_set.of(half.cells, counter.sheet)) }
    }
  }

  found
}

test "a tear is found round any word that some tear frees, as a sheet is torn up" {
  set_time_limit(2m)
  puzzle = puzzle_on("2027-03-01", each(Shift.all))
  var counter = Counter(puzzle.sheet), rng = random.new(each(0..3))
  marked = lots.on(counter, puzzle.issue).map(lot => lot.stamps)
  for _ in 0..4 {
    halves = halves_of_every_tear(counter)
    for stamps in marked {
      found = tear_around(stamp_set.cells_in(stamps, puzzle.sheet), counter)
      expect (found is not none) == halves.has(stamps)
      (first, second) = counter.halves_after(found else continue) else panic("that's no tear")
      expect [first, second].any(half => stamp_set.of(half.cells, puzzle.sheet) == stamps)
    }

    tears = counter.pieces.flat_map(piece => piece.tears(puzzle.sheet.max_turns))
    counter.tear(tears[rng.below(tears.size)])
  }
}
