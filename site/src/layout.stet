// Where things lie on the blotter. Pieces drift apart as they're torn, so that each tear shows.
import ./counter { Counter }
import ./grid { Cell, Corner, Direction }
import ./piece { Piece }

pub const stamp_width = 100.0
pub const stamp_height = 120.0

// The blotter shows this much round the sheet, and no piece drifts further than `max_drift`.
pub const margin = 44.0
const max_drift = 26.0
const widest_gap = 16.0

// A gold dot swells under the mouse. Half of its outline lies beyond its radius.
pub const dot_radius = 7.0
pub const swollen_dot_radius = 11.0
pub const dot_outline = 2.0

// A tag lies below a stamp's letter, and just further from the stamp's edges than a gold dot
// reaches. No stamp covers another, so no tag can cover a dot or another tag.
const tag_clearance = 1.0
pub const tag_inset = dot_radius + dot_outline / 2.0 + tag_clearance
pub const tag_width = stamp_width - 2.0 * tag_inset
pub const tag_height = 35.0

pub data Point { x: F64 = 0.0, y: F64 = 0.0 }
pub Point is vector

pub fn Point.distance_to(self, other: Point) -> F64 {
  gap = self - other
  (gap.x * gap.x + gap.y * gap.y).sqrt()
}

pub type Layout { pub readonly width: F64, pub readonly height: F64, drifts: Map<Cell, Point> }

pub fn Layout.new(counter: Counter) -> Layout {
  // Sold pieces keep their places, so that a sale doesn't move the others.
  pieces = counter.pieces + counter.sales.map(sale => sale.piece)
  across = drifts_along(pieces, :right)
  down = drifts_along(pieces, :down)
  var drifts = Map<Cell, Point>()
  for at, piece in pieces {
    for cell in piece.cells { drifts[cell] = Point { x: across[at], y: down[at] } }
  }

  Layout {
    width: F64(counter.sheet.columns) * stamp_width + 2.0 * margin,
    height: F64(counter.sheet.rows) * stamp_height + 2.0 * margin,
    drifts,
  }
}

// The top left of a stamp.
pub fn Layout.place_of(self, cell: Cell) -> Point {
  untorn_place(cell.column, cell.row) + (@drifts.get(cell) else panic("it's off the sheet"))
}

pub fn Layout.middle_of(self, cell: Cell) -> Point {
  @place_of(cell) + Point { x: stamp_width, y: stamp_height } / 2.0
}

pub fn Layout.stamp_at(self, point: Point) -> Cell? {
  @drifts.keys().first_where(cell => {
    offset = point - @place_of(cell)
    0.0 <= offset.x < stamp_width and 0.0 <= offset.y < stamp_height
  })
}

// The top left of the tag that a piece has while it's for sale.
pub fn Layout.tag_on(self, piece: Piece) -> Point {
  @place_of(piece.middle()) + Point { x: tag_inset, y: stamp_height - tag_inset - tag_height }
}

// Where a corner is on one piece.
pub fn Layout.corner_on(self, piece: Piece, corner: Corner) -> Point {
  untorn_place(corner.x, corner.y) + (@drifts.get(piece.cells[0]) else panic("it's off the sheet"))
}

// Where a corner is on no piece in particular, which is midway between the stamps that have it.
pub fn Layout.corner_between(self, corner: Corner) -> Point {
  var total = Point {}, count = 0
  for cell, drift in @drifts {
    if not cell.has_corner(corner) { continue }
    total += drift
    count += 1
  }

  untorn_place(corner.x, corner.y) + total / F64(max(count, 1))
}

// Where each corner of a path is, on the piece that it goes into.
pub fn Layout.route(self, path: [Corner], counter: Counter) -> List<Point> {
  match counter.piece_under(path) {
    some(at) => path.map(corner => @corner_on(counter.pieces[at], corner))
    none => path.map(corner => @corner_between(corner))
  }
}

fn untorn_place(x: Int, y: Int) -> Point {
  Point { x: margin + F64(x) * stamp_width, y: margin + F64(y) * stamp_height }
}

// How far each piece drifts in one direction. A piece goes further than any that's behind it,
// unless the two interlock, and then they move together.
fn drifts_along(pieces: [Piece], direction: Direction) -> List<F64> {
  pushes = pushing(pieces, direction)
  var ranks = List.filled(pieces.size, 0)
  for _ in pieces {
    for a in 0..pieces.size {
      for b in 0..pieces.size {
        if pushes[a][b] and not pushes[b][a] { ranks[b] = max(ranks[b], ranks[a] + 1) }
      }
    }
  }

  top = F64(ranks.max() else 0)
  gap = min(widest_gap, 2.0 * max_drift / max(top, 1.0))
  ranks.map(rank => (F64(rank) - top / 2.0) * gap)
}

// Says for each two pieces whether the first would push the second, perhaps by way of others.
fn pushing(pieces: [Piece], direction: Direction) -> List<List<Bool>> {
  var pushes = pieces.map(a => pieces.map(b => is_just_behind(a, b, direction)))
  for between in 0..pieces.size {
    for a in 0..pieces.size {
      for b in 0..pieces.size {
        if pushes[a][between] and pushes[between][b] { pushes[a][b] = true }
      }
    }
  }

  pushes
}

// Pieces that only meet at a corner count too, or those corners could slide over each other.
fn is_just_behind(a: Piece, b: Piece, direction: Direction) -> Bool {
  a.cells.any(from => b.cells.any(to => {
    (dx, dy) = (to.column - from.column, to.row - from.row)
    if dx * direction.dx + dy * direction.dy != 1 or dx.abs() > 1 or dy.abs() > 1 { return false }
    elbows = [Cell { column: from.column, row: to.row }, Cell { column: to.column, row: from.row }]
    from.touches(to) or elbows.all(elbow => not a.has(elbow) and not b.has(elbow))
  }))
}
