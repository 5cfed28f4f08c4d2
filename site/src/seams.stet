// Whether the pieces can be torn into given parts within the turns, worked out without tearing
// them.
//
// It takes whichever tear along the seams it finds first, and never goes back. That loses nothing,
// since a tear only adds edges, so what's left of any other is still a tear, or several.
import ./counter { Counter }
import ./grid { Direction }
import ./stamp_set { StampSet }

// Corners are numbered in reading order, `width` to a row. Each has a bit in `untorn` for every
// direction in which a seam leaves it, which is a line of perforations between two parts.
data Seams { width: Int, untorn: List<u8>, is_inside: List<Bool>, max_turns: Int }

// The parts are connected, each lies in one piece, and they use each unsold stamp once.
pub fn can_be_torn(counter: Counter, parts: [StampSet]) -> Bool {
  var seams = Seams(counter, parts)
  while seams.tear_any() {}

  seams.untorn.all(directions => directions == 0)
}

fn Seams.new(counter: Counter, parts: [StampSet]) -> Seams {
  sheet = counter.sheet
  width = sheet.columns + 1
  piece_at = owners(counter.pieces.map(piece => stamp_set.of(piece.cells, sheet)))
  part_at = owners(parts)
  var seams = Seams {
    width,
    untorn: List.filled(width * (sheet.rows + 1), u8(0)),
    is_inside: List.filled(width * (sheet.rows + 1), false),
    max_turns: sheet.max_turns,
  }

  for y in 0..sheet.rows {
    for x in 0..sheet.columns {
      (stamp, corner) = (y * sheet.columns + x, y * width + x)
      (left, above) = (stamp - 1, stamp - sheet.columns)
      piece = piece_at[stamp] else continue
      (joins_left, joins_above) =
        (x > 0 and piece_at[left] == piece, y > 0 and piece_at[above] == piece)
      if joins_left and part_at[left] != part_at[stamp] { seams.toggle(corner, :down) }
      if joins_above and part_at[above] != part_at[stamp] { seams.toggle(corner, :right) }
      seams.is_inside[corner] = joins_left and joins_above and piece_at[above - 1] == piece
    }
  }

  seams
}

// Says for each stamp which of the sets has it.
fn owners(sets: [StampSet]) -> List<Int?> {
  List.filled_by(32, at => sets.find_where(stamps => (stamps >> at) & 1 == 1))
}

fn bit(direction: Direction) -> u8 { u8(1) << Int(direction) }

fn Seams.step(self, corner: Int, direction: Direction) -> Int {
  corner + direction.dy * @width + direction.dx
}

table opposite(direction: Direction) -> Direction {
  :up    => :down
  :right => :left
  :down  => :up
  :left  => :right
}

// Adds a seam or takes it away, at both of its ends.
fn Seams.toggle(edit self, corner: Int, direction: Direction) {
  other_end = @step(corner, direction)
  @untorn[corner] ^= bit(direction)
  @untorn[other_end] ^= bit(opposite(direction))
}

// Returns false if there's no tear to make.
fn Seams.tear_any(edit self) -> Bool {
  for start in 0..@untorn.size {
    if @is_inside[start] or @untorn[start] == 0 { continue }
    for direction in Direction.all {
      var path: List<Int> = [start]
      if @tear_on(edit path, direction, @max_turns) { return true }
    }
  }

  false
}

// Goes on from the path's tip to an edge, and tears along it. Returns false, and changes nothing,
// if it can't get there.
fn Seams.tear_on(edit self, edit path: List<Int>, direction: Direction, turns_left: Int) -> Bool {
  tip = path[path.size - 1]
  next = @step(tip, direction)
  if turns_left < 0 or @untorn[tip] & bit(direction) == 0 or path.has(next) { return false }
  path.push(next)
  var is_torn = not @is_inside[next]
  for onward in Direction.all {
    if is_torn { break }
    is_torn =
      @tear_on(edit path, onward, if onward == direction { turns_left } else { turns_left - 1 })
  }

  _ = path.pop()
  if is_torn {
    @toggle(tip, direction)
    @is_inside[next] = false
  }

  is_torn
}
