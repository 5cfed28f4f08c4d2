// A piece of a sheet, and the rules for tearing it in two.
import ./banks { is_part }
import ./holes { hang_on, has_no_holes, is_uncut }
import ./grid { Cell, Coordinate, Corner, covers, lies_between, runs_between, turn_count }

// Every stamp but the first touches one that comes before it, so they all hang together.
pub spec fn is_connected(cells: [Cell]) -> Bool {
  cells.size > 0 and every at in 1..cells.size {
    any earlier in 0..at { cells[earlier].touches(cells[at]) }
  }
}

pub type Piece { pub readonly cells: List<Cell> }
  claim is_connected(@cells)
  claim every cell: Cell { @cells.count_of(cell) <= 1 }
  claim has_no_holes(@cells)

// Why a path isn't a tear. An `unfinished` one is fine so far, but hasn't come out at an edge.
pub type Fault =
  | not_from_edge
  | off_perforations
  | past_edge
  | crosses_itself
  | too_many_turns
  | unfinished

// A sheet that hasn't been torn.
pub fn Piece.whole(columns: Coordinate, rows: Coordinate) -> Piece {
  require columns > 0 and rows > 0
  claim every cell: Cell {
    result.cells.count_of(cell) == if cell.column < columns and cell.row < rows { 1 } else { 0 }
  }

  var cells = List<Cell>()
  for row in 0..rows {
    for column in 0..columns {
      invariant holds_rows(cells, columns, row, column)

      // Each stamp hangs on to the one on its left, or at the start of a row, the one above it.
      cell = Cell { column, row }
      prove if column > 0 { cells.count_of(Cell { column: column - 1, row }) == 1 }
      prove if column == 0 and row > 0 { cells.count_of(Cell { column, row: row - 1 }) == 1 }
      cells.push(cell)
    }
  }

  proof holes.a_rectangle_has_no_holes(cells, columns, rows)
  Piece { cells }
}

// The cells are so many full rows, and then `extra` cells of the next, in reading order.
spec fn holds_rows(cells: [Cell], columns: Int, rows: Int, extra: Int) -> Bool {
  (if rows == 0 and extra == 0 { cells.size == 0 } else { is_connected(cells) })
    and every cell: Cell {
      is_held =
        cell.column < columns and cell.row < rows or cell.row == rows and cell.column < extra
      cells.count_of(cell) == if is_held { 1 } else { 0 }
    }
}

// The cells are connected, in whatever order they're listed.
pub spec fn can_be_connected(cells: [Cell]) -> Bool {
  any order: List<Cell> { is_permutation(order, cells) and is_connected(order) }
}

// Whether these stamps would be joined to one another on an untorn sheet.
pub fn hang_together(cells: [Cell]) -> Bool {
  claim result == can_be_connected(cells)

  if cells.is_empty() { return false }
  var loose = cells.list()
  lifted = lift(edit loose, [])
  prove every order: List<Cell> {
    if is_permutation(order, cells) and is_connected(order) { loose.is_empty() }
  } by {
    leaves_none_loose(lifted, loose, order)
  }

  loose.is_empty()
}

// Connected cells can't be shared between two groups that don't touch.
proof fn leaves_none_loose(lifted: [Cell], loose: [Cell], cells: [Cell]) {
  require is_connected(cells), lifted.size > 0, are_apart(lifted, loose, [])
  require every cell: Cell {
    lifted.count_of(cell) + loose.count_of(cell) == cells.count_of(cell)
  }

  claim loose.is_empty()

  banks.has_all_or_none(lifted, cells, cells.size)
  if loose.size > 0 {
    prove every cell in cells { lifted.has(cell) }
    prove cells.count_of(loose[0]) >= 2
    prove any other in cells { other.touches(loose[0]) }
  }
}

pub fn Piece.size(self) -> Size { @cells.size }

pub fn Piece.has(self, cell: Cell) -> Bool { @cells.has(cell) }

// The stamp that's nearest to all the others.
pub fn Piece.middle(self) -> Cell {
  @cells.min_by(a => @cells.sum(b => (a.column - b.column).pow(2) + (a.row - b.row).pow(2)))
    else panic("a piece has a stamp")
}

// Whether another of the piece's stamps is joined to this side of the cell.
pub fn Piece.goes_on(self, cell: Cell, side: grid.Direction) -> Bool {
  @cells.any(other => other.column == cell.column + side.dx and other.row == cell.row + side.dy)
}

// A corner is inside a piece if four of its stamps meet there, and on its edge if fewer do.
pub fn Piece.surrounds(self, corner: Corner) -> Bool {
  spec x = corner.x
  spec y = corner.y
  claim result
    == (covers(@cells, x - 1, y - 1)
      and covers(@cells, x, y - 1)
      and covers(@cells, x - 1, y)
      and covers(@cells, x, y))

  proof count_by_places(@cells, corner)
  @cells.count(cell => cell.has_corner(corner)) >= 4
}

// Whether a line of perforations joins two of this piece's stamps between these corners.
pub fn Piece.is_perforated(self, from: Corner, to: Corner) -> Bool {
  claim result == any a in @cells {
    any b in @cells { a.touches(b) and lies_between(from, to, a, b) }
  }

  @cells.count(cell => cell.has_side(from, to)) >= 2
}

spec fn count_at(cells: [Cell], column: Int, row: Int) -> Int {
  if 0 <= column <= grid.max_side and 0 <= row <= grid.max_side {
    cells.count_of(Cell { column, row })
  } else {
    0
  }
}

// Only four places have a given corner.
proof fn count_by_places(cells: [Cell], corner: Corner) {
  claim cells.count(cell => cell.has_corner(corner))
    == count_at(cells, corner.x - 1, corner.y - 1)
      + count_at(cells, corner.x, corner.y - 1)
      + count_at(cells, corner.x - 1, corner.y)
      + count_at(cells, corner.x, corner.y)

  if cells.size > 0 { count_by_places(cells[..cells.size - 1], corner) }
}

// A tear goes along the perforations from one edge of the piece to another. It meets no edge on the
// way, never meets itself, and takes no more turns than are allowed.
pub spec fn is_tear(piece: Piece, path: [Corner], max_turns: Int) -> Bool {
  path.size >= 2
    and not piece.surrounds(path[0])
    and not piece.surrounds(path[path.size - 1])
    and (every at in 1..path.size { piece.is_perforated(path[at - 1], path[at]) })
    and (every at in 1..path.size - 1 { piece.surrounds(path[at]) })
    and (every at in 1..path.size { not path[..at].has(path[at]) })
    and turn_count(path) <= max_turns
}

pub fn Piece.fault_in(self, path: [Corner], max_turns: Int) -> Fault? {
  claim (result is none) == is_tear(self, path, max_turns)

  start = path.first() else return :unfinished
  if @surrounds(start) { return :not_from_edge }
  for at in 1..path.size {
    if at > 1 and not @surrounds(path[at - 1]) { return :past_edge }
    if not @is_perforated(path[at - 1], path[at]) { return :off_perforations }
    if path[..at].has(path[at]) { return :crosses_itself }
  }

  if turn_count(path) > max_turns { return :too_many_turns }
  if path.size == 1 or @surrounds(path[path.size - 1]) { return :unfinished }
  none
}

// Tears the piece along the path, or fails with a Fault. Both halves are Pieces, so each of them is
// connected.
pub fn Piece.tear(self, path: [Corner], max_turns: Int) -> (Piece, Piece) {
  claim succeeds == is_tear(self, path, max_turns)

  // Every stamp ends up in one half or the other.
  claim if succeeds {
    every cell: Cell {
      result.0.cells.count_of(cell) + result.1.cells.count_of(cell) == @cells.count_of(cell)
    }
  }

  // Stamps only come apart where the tear ran between them.
  claim if succeeds {
    every a in result.0.cells {
      every b in result.1.cells {
        if a.touches(b) { runs_between(path, a, b) }
      }
    }
  }

  // And wherever it ran between two stamps, they do come apart.
  claim if succeeds {
    is_uncut(result.0.cells, path) and is_uncut(result.1.cells, path)
  }

  if @fault_in(path, max_turns) is some(fault) { fail fault }
  var loose = @cells
  first = lift(edit loose, path)
  proof leaves_some_loose(first, loose, self, path, max_turns)
  second = lift(edit loose, path)
  proof leaves_two_pieces(first, second, loose, self, path, max_turns)
  (Piece { cells: first }, Piece { cells: second })
}

// No stamp of one group is still joined to a stamp of the other.
spec fn are_apart(these: [Cell], those: [Cell], path: [Corner]) -> Bool {
  every a in these {
    every b in those { not are_joined(a, b, path) }
  }
}

// A tear leaves at least two parts, as holes.stet shows.
proof fn leaves_some_loose(
  first: [Cell],
  loose: [Cell],
  piece: Piece,
  path: [Corner],
  max_turns: Int,
) {
  require is_tear(piece, path, max_turns), hang_on(first, path)
  require every cell: Cell {
    first.count_of(cell) + loose.count_of(cell) == piece.cells.count_of(cell)
  }

  claim loose.size > 0

  holes.stays_on_one_side(first, piece, path, max_turns)
  prove piece.is_perforated(path[0], path[1])
}

// It leaves no more than two, as banks.stet shows, and both are fit to be torn again.
proof fn leaves_two_pieces(
  first: List<Cell>,
  second: List<Cell>,
  loose: [Cell],
  piece: Piece,
  path: [Corner],
  max_turns: Int,
) {
  require is_tear(piece, path, max_turns), first.size > 0, second.size > 0
  require hang_on(first, path), hang_on(second, path)
  require are_apart(first, second, path),
    are_apart(first, loose, path),
    are_apart(second, loose, path)
  require every cell: Cell {
    first.count_of(cell) + second.count_of(cell) + loose.count_of(cell)
      == piece.cells.count_of(cell)
  }

  claim loose.size == 0
  claim is_uncut(first, path) and is_uncut(second, path)
  claim has_no_holes(first) and has_no_holes(second)

  are_apart_both_ways(first, second, path)
  are_apart_both_ways(first, loose, path)
  are_apart_both_ways(second, loose, path)
  banks.leaves_no_third_part(first, second, loose, piece, path, max_turns)
  holes.stays_on_one_side(first, piece, path, max_turns)
  holes.leaves_no_holes(first, piece, path, max_turns)

  // The same goes for the other half.
  holes.stays_on_one_side(second, piece, path, max_turns)
  holes.leaves_no_holes(second, piece, path, max_turns)  // It too can be torn again.
}

proof fn are_apart_both_ways(these: [Cell], those: [Cell], path: [Corner]) {
  require are_apart(these, those, path)
  claim are_apart(those, these, path)
}

// Picks up the first of the loose stamps, along with all that still hang on to it after the tear.
fn lift(edit loose: List<Cell>, path: [Corner]) -> List<Cell> {
  require not loose.is_empty()
  claim is_connected(result) and hang_on(result, path)
  claim every cell: Cell {
    result.count_of(cell) + loose.count_of(cell) == (old loose).count_of(cell)
  }

  claim are_apart(result, loose, path)

  var cells: List<Cell> = [loose.remove(0)]
  while loose.find_where(cell => cells.any(held => are_joined(held, cell, path))) is some(at) {
    cells.push(loose.remove(at))
  }

  cells
}

pub fn are_joined(a: Cell, b: Cell, path: [Corner]) -> Bool {
  a.touches(b) and not runs_between(path, a, b)
}

// Returns every tear that can be made in the piece, once from each of its ends.
pub fn Piece.tears(self, max_turns: Int) -> List<List<Corner>> {
  claim every path in result { is_tear(self, path, max_turns) }

  var found = List<List<Corner>>()
  var begun: List<List<Corner>> = grid.all_corners().map(corner => [corner])
  while begun.pop() is some(path) {
    match @fault_in(path, max_turns) {
      none => found.push(path)
      some(:unfinished) => begun.append(continuations(path))
      else => continue
    }
  }

  found
}

fn continuations(path: [Corner]) -> List<List<Corner>> {
  tip = path.last() else return []
  grid.Direction.all.filter_map(direction => path.list() + [try tip.step(direction)])
}
