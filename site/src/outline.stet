// The tear that takes some stamps off their piece, which has to run along their outline.
import ./counter { Counter, gains_just, is_in_one_piece }
import ./grid { Cell, Corner, Direction, lies_between, runs_between }
import ./piece { Piece }

// One of the pieces has exactly these stamps.
pub spec fn is_among(stamps: [Cell], pieces: [Piece]) -> Bool {
  any whole in pieces { is_permutation(whole.cells, stamps) }
}

// The path is a legal tear, and makes a new piece of exactly these stamps.
pub spec fn frees(path: [Corner], stamps: [Cell], counter: Counter) -> Bool {
  counter.after(:tear(path)) is some(torn)
    and is_among(stamps, torn.pieces)
    and not is_among(stamps, counter.pieces)
}

fn has_just(whole: Piece, stamps: [Cell]) -> Bool {
  claim result == is_permutation(whole.cells, stamps)

  stamps.all(cell => whole.has(cell))
    and whole.cells.all(cell => stamps.count(it => it == cell) == 1)
}

pub fn are_a_piece(stamps: [Cell], counter: Counter) -> Bool {
  claim result == is_among(stamps, counter.pieces)

  counter.pieces.any(whole => has_just(whole, stamps))
}

// There's none if the stamps are a piece already, or if no one tear would make them one.
pub fn tear_around(stamps: [Cell], counter: Counter) -> List<Corner>? {
  claim if result is some(path) { frees(path, stamps, counter) }
  claim if result is none {
    every path: List<Corner> { not frees(path, stamps, counter) }
  }

  starts = grid.all_corners()
  for at, start in starts {
    invariant every path: List<Corner> {
      if frees(path, stamps, counter) { not starts[..at].has(path[0]) }
    }

    if follow([start], stamps, counter) is some(path) { return path }
  }

  none
}

// Goes on along the perforations that have one of the stamps on just one side.
fn follow(path: [Corner], stamps: [Cell], counter: Counter) -> List<Corner>? {
  require path.size > 0
  claim if result is some(found) { frees(found, stamps, counter) }
  claim if result is none { not leads_to_freeing(path, stamps, counter) }

  if takes_off(path, stamps, counter) { return path }
  proof leads_along_the_outline(path, stamps, counter)
  tip = path[path.size - 1]
  for at, direction in Direction.all {
    invariant every tried in Direction.all[..at] { not leads_on(path, tried, stamps, counter) }

    next = tip.step(direction) else continue
    if stamps.count(stamp => stamp.has_side(tip, next)) != 1 or path.has(next) { continue }
    if not counter.pieces.any(whole => whole.is_perforated(tip, next)) { continue }
    if follow(path.list() + [next], stamps, counter) is some(found) { return found }
  }

  none
}

fn takes_off(path: [Corner], stamps: [Cell], counter: Counter) -> Bool {
  claim result == frees(path, stamps, counter)

  (first, second) = counter.halves_after(path) else return false
  proof makes_its_halves(path, counter, first, second)
  proof halves_are_new(path, stamps, counter, first, second)
  has_just(first, stamps) or has_just(second, stamps)
}

proof fn makes_its_halves(path: [Corner], counter: Counter, first: Piece, second: Piece) {
  require counter.halves_after(path) == some((first, second))
  claim counter.after(:tear(path)) is some(torn)
    and gains_just(first, second, counter.pieces, torn.pieces)
}

// A half is smaller than the piece that it came from, and no other piece has any of its stamps.
proof fn halves_are_new(
  path: [Corner],
  stamps: [Cell],
  counter: Counter,
  first: Piece,
  second: Piece,
) {
  require counter.halves_after(path) == some((first, second))

  spec is_a_half = is_permutation(first.cells, stamps) or is_permutation(second.cells, stamps)
  claim if is_a_half { not is_among(stamps, counter.pieces) }

  if is_a_half and counter.piece_under(path) is some(at) {
    torn = counter.pieces[at]
    prove every cell: Cell {
      first.cells.count_of(cell) + second.cells.count_of(cell) == torn.cells.count_of(cell)
    }

    prove first.cells.count_of(first.cells[0]) > 0 and second.cells.count_of(second.cells[0]) > 0
    prove every other, whole in counter.pieces { not is_permutation(whole.cells, stamps) } by {
      if whole.has(stamps[0]) { is_in_one_piece(counter, stamps[0], at, other) }
    }
  }
}

// Each step of a tear that frees the stamps has one of them on just one side.
proof fn keeps_to_the_outline(path: [Corner], stamps: [Cell], counter: Counter, at: Int) {
  require frees(path, stamps, counter), 1 <= at < path.size
  claim stamps.count(stamp => stamp.has_side(path[at - 1], path[at])) == 1
  claim counter.pieces.any(whole => whole.is_perforated(path[at - 1], path[at]))
  claim not path[..at].has(path[at])

  (from, to) = (path[at - 1], path[at])
  if counter.piece_under(path) is some(under)
      and counter.halves_after(path) is some((first, second)) {
    torn = counter.pieces[under]
    prove is_permutation(first.cells, stamps) or is_permutation(second.cells, stamps)
    prove every a in torn.cells {
      every b in torn.cells {
        if a.touches(b) and lies_between(from, to, a, b) {
          stamps.count(stamp => stamp.has_side(from, to)) == 1
        }
      }
    } by {
      prove runs_between(path, a, b)
      prove torn.cells.count_of(a) == 1 and torn.cells.count_of(b) == 1
      prove first.cells.count_of(a) + second.cells.count_of(a) == 1
      prove first.cells.count_of(b) + second.cells.count_of(b) == 1
      prove not (first.cells.has(a) and first.cells.has(b))
      prove not (second.cells.has(a) and second.cells.has(b))
      only_two_share_a_side(stamps, from, to, a, b)
    }
  }
}

proof fn only_two_share_a_side(cells: [Cell], from: Corner, to: Corner, a: Cell, b: Cell) {
  require a.touches(b), lies_between(from, to, a, b)
  claim cells.count(cell => cell.has_side(from, to)) == cells.count_of(a) + cells.count_of(b)

  if cells.size > 0 {
    only_two_share_a_side(cells[..cells.size - 1], from, to, a, b)
  }
}

spec fn leads_to_freeing(path: [Corner], stamps: [Cell], counter: Counter) -> Bool {
  opaque
  any tear: List<Corner> { path.is_prefix_of(tear) and frees(tear, stamps, counter) }
}

// `follow` would try this direction, and it leads to a tear that frees the stamps.
spec fn leads_on(
  path: List<Corner>,
  direction: Direction,
  stamps: [Cell],
  counter: Counter,
) -> Bool {
  path.last() is some(tip)
    and tip.step(direction) is some(next)
    and stamps.count(stamp => stamp.has_side(tip, next)) == 1
    and not path.has(next)
    and counter.pieces.any(whole => whole.is_perforated(tip, next))
    and leads_to_freeing(path + [next], stamps, counter)
}

proof fn leads_along_the_outline(path: List<Corner>, stamps: [Cell], counter: Counter) {
  require path.size > 0, not frees(path, stamps, counter)

  spec goes_on = any direction in Direction.all { leads_on(path, direction, stamps, counter) }
  claim if leads_to_freeing(path, stamps, counter) { goes_on }

  prove every tear: List<Corner> {
    if path.is_prefix_of(tear) and frees(tear, stamps, counter) { goes_on }
  } by {
    keeps_to_the_outline(tear, stamps, counter, path.size)
    (tip, onward) = (path[path.size - 1], tear[path.size])
    prove any direction in Direction.all { tip.step(direction) == onward }
  }
}
