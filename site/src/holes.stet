// A proof that a tear does divide its piece. That needs the piece to have no holes, since a ring
// would stay whole after a tear from its outer edge to its inner one. So this also proves that
// tearing never makes a hole.
import ./banks { is_part }
import ./grid { Cell, Corner, lies_between, runs_between }
import ./piece { Piece, are_joined, is_connected, is_tear }

// Whether a line that's ruled rightward from the corner passes between these touching stamps.
spec fn are_ruled_apart(corner: Corner, a: Cell, b: Cell) -> Bool {
  a.column == b.column and a.column >= corner.x and max(a.row, b.row) == corner.y
}

// With these stamps dark and the others light, the shade changes just where that line passes. A
// ring of stamps round the corner would cross the line an odd number of times, and rule this out.
spec fn is_shading(dark: [Cell], cells: [Cell], corner: Corner) -> Bool {
  every a in cells {
    every b in cells {
      if a.touches(b) {
        (dark.has(a) != dark.has(b)) == are_ruled_apart(corner, a, b)
      }
    }
  }
}

spec fn is_outside(cells: [Cell], corner: Corner) -> Bool {
  any dark: List<Cell> { is_shading(dark, cells, corner) }
}

pub spec fn is_on_edge(cells: [Cell], corner: Corner) -> Bool {
  spec around = [
    grid.covers(cells, corner.x - 1, corner.y - 1),
    grid.covers(cells, corner.x, corner.y - 1),
    grid.covers(cells, corner.x - 1, corner.y),
    grid.covers(cells, corner.x, corner.y),
  ]
  (around[0] or around[1] or around[2] or around[3])
    and not (around[0] and around[1] and around[2] and around[3])
}

// Every edge is on the outside.
pub spec fn has_no_holes(cells: [Cell]) -> Bool {
  opaque
  every corner: Corner {
    if is_on_edge(cells, corner) { is_outside(cells, corner) }
  }
}

pub proof fn a_rectangle_has_no_holes(cells: List<Cell>, columns: Int, rows: Int) {
  require every cell: Cell {
    cells.has(cell) == (cell.column < columns and cell.row < rows)
  }

  claim has_no_holes(cells)

  prove every corner: Corner {
    if is_on_edge(cells, corner) { is_outside(cells, corner) }
  } by {
    prove corner.x == 0 or corner.y == 0 or corner.x == columns or corner.y == rows
    dark = cells.filter(cell => corner.x == 0 and cell.row < corner.y)
    prove is_shading(dark, cells, corner)
    shows_outside(dark, cells, corner)
  }
}

proof fn shows_outside(dark: List<Cell>, cells: [Cell], corner: Corner) {
  require is_shading(dark, cells, corner)
  claim is_outside(cells, corner)
}

// Drag the ruled line along so many steps of the path. This is whether it goes over the stamp an
// odd number of times.
spec fn is_swept(path: [Corner], steps: Int, cell: Cell) -> Bool {
  require 0 <= steps < path.size
  decreases steps

  if steps == 0 { return false }
  (from, to) = (path[steps - 1], path[steps])
  is_swept(path, steps - 1, cell)
    != (from.y != to.y and cell.row == min(from.y, to.y) and cell.column >= to.x)
}

spec fn is_cut_within(path: [Corner], steps: Int, a: Cell, b: Cell) -> Bool {
  require 0 <= steps < path.size

  any at in 1..=steps { lies_between(path[at - 1], path[at], a, b) }
}

// What's swept is bounded by the path, and by the line where it started and where it stopped.
proof fn bounds_the_sweep(path: [Corner], steps: Int, a: Cell, b: Cell) {
  require 0 <= steps < path.size, a.touches(b)
  require every at in 1..path.size {
    path[at - 1].is_next_to(path[at]) and not path[..at].has(path[at])
  }

  claim (is_swept(path, steps, a) != is_swept(path, steps, b))
    == (is_cut_within(path, steps, a, b)
      != (are_ruled_apart(path[0], a, b) != are_ruled_apart(path[steps], a, b)))

  if steps > 0 { bounds_the_sweep(path, steps - 1, a, b) }
}

// Each stamp is on one side of a tear or the other. `from` and `to` are shadings for its two ends.
spec fn side_of(cell: Cell, path: [Corner], from: [Cell], to: [Cell]) -> Bool {
  require path.size > 0

  is_swept(path, path.size - 1, cell) != (from.has(cell) != to.has(cell))
}

// The stamps that `lift` picks up: each but the first is joined to one that comes before it.
pub spec fn hang_on(cells: [Cell], path: [Corner]) -> Bool {
  every at in 1..cells.size {
    any earlier in 0..at { are_joined(cells[earlier], cells[at], path) }
  }
}

proof fn are_on_one_side(part: [Cell], count: Int, path: [Corner], from: [Cell], to: [Cell]) {
  require path.size > 0, hang_on(part, path), 0 <= count <= part.size
  require every a in part {
    every b in part {
      if are_joined(a, b, path) { side_of(a, path, from, to) == side_of(b, path, from, to) }
    }
  }

  claim every at in 0..count {
    side_of(part[at], path, from, to) == side_of(part[0], path, from, to)
  }

  if count > 0 { are_on_one_side(part, count - 1, path, from, to) }
}

pub spec fn is_uncut(cells: [Cell], path: [Corner]) -> Bool {
  every a in cells {
    every b in cells {
      if a.touches(b) { not runs_between(path, a, b) }
    }
  }
}

// Stamps that hang on to each other are never on opposite sides of the tear.
pub proof fn stays_on_one_side(part: [Cell], piece: Piece, path: [Corner], max_turns: Int) {
  require is_tear(piece, path, max_turns), hang_on(part, path)
  require every cell in part { piece.cells.has(cell) }
  claim is_uncut(part, path)

  ends_are_outside(piece, path, max_turns)
  prove every from: List<Cell> {
    every to: List<Cell> {
      if is_shading(from, piece.cells, path[0])
          and is_shading(to, piece.cells, path[path.size - 1]) {
        is_uncut(part, path)
      }
    }
  } by {
    prove every a in part {
      every b in part {
        if a.touches(b) {
          (side_of(a, path, from, to) != side_of(b, path, from, to)) == runs_between(path, a, b)
        }
      }
    } by {
      bounds_the_sweep(path, path.size - 1, a, b)
    }

    are_on_one_side(part, part.size, path, from, to)
  }
}

proof fn ends_are_outside(piece: Piece, path: [Corner], max_turns: Int) {
  require is_tear(piece, path, max_turns)
  claim is_outside(piece.cells, path[0]) and is_outside(piece.cells, path[path.size - 1])
}

// A part's edges are the piece's or the tear's, and the tear leads to the outside.
pub proof fn leaves_no_holes(part: List<Cell>, piece: Piece, path: [Corner], max_turns: Int) {
  require is_tear(piece, path, max_turns), is_part(part, piece, path), is_uncut(part, path)
  claim has_no_holes(part)

  prove every corner: Corner {
    if is_on_edge(part, corner) { is_outside(part, corner) }
  } by {
    if path.find(corner) is some(steps) {
      the_tear_is_outside(part, piece, path, max_turns, steps)
    } else {
      keeps_its_edge(part, piece, path, corner)
      prove every dark: List<Cell> {
        if is_shading(dark, piece.cells, corner) { is_shading(dark, part, corner) }
      }
    }
  }
}

proof fn keeps_its_edge(part: [Cell], piece: Piece, path: [Corner], corner: Corner) {
  require is_part(part, piece, path), is_on_edge(part, corner), not path.has(corner)
  claim is_on_edge(piece.cells, corner)

  prove every a in part {
    every b in piece.cells {
      if a.touches(b) and a.has_corner(corner) and b.has_corner(corner) { are_joined(a, b, path) }
    }
  }
}

proof fn the_tear_is_outside(
  part: List<Cell>,
  piece: Piece,
  path: [Corner],
  max_turns: Int,
  steps: Int,
) {
  require is_tear(piece, path, max_turns),
    is_part(part, piece, path),
    is_uncut(part, path),
    0 <= steps < path.size
  claim is_outside(part, path[steps])

  ends_are_outside(piece, path, max_turns)
  prove every from: List<Cell> {
    if is_shading(from, piece.cells, path[0]) { is_outside(part, path[steps]) }
  } by {
    dark = part.filter(cell => from.has(cell) != is_swept(path, steps, cell))
    prove every a in part {
      every b in part {
        if a.touches(b) {
          (dark.has(a) != dark.has(b)) == are_ruled_apart(path[steps], a, b)
        }
      }
    } by {
      bounds_the_sweep(path, steps, a, b)
    }

    shows_outside(dark, part, path[steps])
  }
}
