// The tear that takes some stamps off their piece, which has to run along their outline.
import ./counter { Counter }
import ./grid { Cell, Corner, Direction }
import ./piece { Piece }

fn has_just(whole: Piece, stamps: [Cell]) -> Bool {
  whole.size() == stamps.size and whole.cells.all(cell => stamps.has(cell))
}

pub fn are_a_piece(stamps: [Cell], counter: Counter) -> Bool {
  counter.pieces.any(whole => has_just(whole, stamps))
}

// There's none if the stamps are a piece already, or if no one tear would make them one.
pub fn tear_around(stamps: [Cell], counter: Counter) -> List<Corner>? {
  for start in grid.all_corners() {
    if follow([start], stamps, counter) is some(path) { return path }
  }

  none
}

// Goes on along the perforations that have one of the stamps on just one side.
fn follow(path: [Corner], stamps: [Cell], counter: Counter) -> List<Corner>? {
  require path.size > 0

  if counter.halves_after(path) is some((first, second))
      and (has_just(first, stamps) or has_just(second, stamps)) {
    return path
  }

  tip = path[path.size - 1]
  for direction in Direction.all {
    next = tip.step(direction) else continue
    if stamps.count(stamp => stamp.has_side(tip, next)) != 1 or path.has(next) { continue }
    if not counter.pieces.any(whole => whole.is_perforated(tip, next)) { continue }
    if follow(path.list() + [next], stamps, counter) is some(found) { return found }
  }

  none
}
