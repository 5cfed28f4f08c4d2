// Places on a sheet. A stamp fills a cell, and perforations run between the cells' corners.

// No sheet has more stamps than this along a side.
pub const max_side = 8

pub type Coordinate = Int where 0 <= it <= max_side

// Both are counted from the sheet's top left, and a cell has the numbers of its top left corner.
pub data Cell { column: Coordinate, row: Coordinate }
pub data Corner { x: Coordinate, y: Coordinate }

pub table Direction | dx: Int | dy: Int {
  up                | 0       | -1
  right             | 1       | 0
  down              | 0       | 1
  left              | -1      | 0
}

pub fn all_corners() -> List<Corner> {
  claim every corner: Corner { result.has(corner) }

  var corners = List<Corner>()
  for y in 0..=max_side {
    for x in 0..=max_side {
      invariant every corner: Corner {
        corner.y > y or corner.y == y and corner.x >= x or corners.has(corner)
      }

      corners.push(Corner { x, y })
    }
  }

  corners
}

// Whether the two cells share a side.
pub fn Cell.touches(self, other: Cell) -> Bool {
  (@column - other.column).abs() + (@row - other.row).abs() == 1
}

pub fn Cell.has_corner(self, corner: Corner) -> Bool {
  @column <= corner.x <= @column + 1 and @row <= corner.y <= @row + 1
}

// Whether the line between these two corners is one of the cell's sides.
pub fn Cell.has_side(self, from: Corner, to: Corner) -> Bool {
  from.is_next_to(to) and @has_corner(from) and @has_corner(to)
}

pub fn Corner.is_next_to(self, other: Corner) -> Bool {
  (@x - other.x).abs() + (@y - other.y).abs() == 1
}

pub fn Corner.step(self, direction: Direction) -> Corner? {
  Corner { x: try Coordinate.of(@x + direction.dx), y: try Coordinate.of(@y + direction.dy) }
}

// The line between these corners is a side of both cells.
pub spec fn lies_between(from: Corner, to: Corner, a: Cell, b: Cell) -> Bool {
  a.has_side(from, to) and b.has_side(from, to)
}

// One of the cells is at this place, which needn't be on the grid.
pub spec fn covers(cells: [Cell], column: Int, row: Int) -> Bool {
  0 <= column <= max_side and 0 <= row <= max_side and cells.has(Cell { column, row })
}

// Whether a path of single steps changes direction at its corner number `at`.
pub fn turns_at(path: [Corner], at: Int) -> Bool {
  claim if 0 < at < path.size - 1 {
    (before, here, after) = (path[at - 1], path[at], path[at + 1])
    if before.is_next_to(here) and here.is_next_to(after) and before != after {
      result == (here.x - before.x != after.x - here.x or here.y - before.y != after.y - here.y)
    }
  } else {
    not result
  }

  0 < at < path.size - 1 and path[at - 1].x != path[at + 1].x and path[at - 1].y != path[at + 1].y
}

pub fn turn_count(path: [Corner]) -> Int {
  claim result == range_list(0, path.size).count(at => turns_at(path, at))

  List.filled_by(path.size, at => at).count(at => turns_at(path, at))
}

// Whether some step of the path goes along the side that these two cells share.
pub fn runs_between(path: [Corner], a: Cell, b: Cell) -> Bool {
  claim result == any at in 1..path.size { lies_between(path[at - 1], path[at], a, b) }

  for at in 1..path.size {
    if a.has_side(path[at - 1], path[at]) and b.has_side(path[at - 1], path[at]) { return true }
  }

  false
}
