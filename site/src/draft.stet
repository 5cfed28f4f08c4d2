// A tear that's being traced, and hasn't been made yet.
import ./counter { Counter }
import ./grid { Corner, Direction }
import ./layout { Layout, Point, stamp_height, stamp_width }
import ./piece { Fault, Piece }

// A press counts as being on a corner if it's this near.
pub const corner_reach = 40.0

// The pointer has to lead the tip by this much of a stamp to draw it on. A turn takes more, so that
// an unsteady hand doesn't use one up.
const lead_to_go_on = 0.55
const lead_to_turn = 0.7

pub type Draft { pub readonly path: List<Corner> }
  claim @path.size > 0

// A place where a tear can begin, and the way that it would go in.
pub data Start { corner: Corner, direction: Direction }

pub fn starts_of(piece: Piece) -> List<Start> {
  var starts = List<Start>()
  for corner in grid.all_corners() {
    if piece.surrounds(corner) { continue }
    for direction in Direction.all {
      next = corner.step(direction) else continue
      if piece.is_perforated(corner, next) { starts.push(Start { corner, direction }) }
    }
  }

  starts
}

// Returns none unless a tear can begin at the corner.
pub fn Draft.at(corner: Corner, counter: Counter) -> Draft? {
  can_start = counter.pieces.any(piece => starts_of(piece).any(start => start.corner == corner))
  if can_start { Draft { path: [corner] } } else { none }
}

pub fn Draft.tip(self) -> Corner { @path[@path.size - 1] }

pub fn Draft.is_complete(self, counter: Counter) -> Bool { counter.fault_in(@path) is none }

// Moves the tip one corner along. Going back the way that it came rubs out the last step. If the
// step isn't allowed, this changes nothing and says why.
pub fn Draft.step(edit self, direction: Direction, counter: Counter) -> Fault? {
  next = @tip().step(direction) else return :off_perforations
  if @path.size > 1 and @path[@path.size - 2] == next {
    @path.truncate(@path.size - 1)
    return none
  }

  if counter.fault_in(@path + [next]) is some(fault) and fault != :unfinished { return fault }
  @path.push(next)
  none
}

// Draws the tip toward a dragged pointer, as far as the rules allow. Says what stopped it.
pub fn Draft.follow(edit self, pointer: Point, counter: Counter, layout: Layout) -> Fault? {
  @back_up_to(pointer, counter, layout)
  for _ in 0..2 * grid.max_side {
    var obstacle: Fault? = none
    for direction in @ways_toward(pointer, counter, layout) {
      obstacle = @step(direction, counter)
      if obstacle is none { break }
    }

    if obstacle is not none { return obstacle }
  }

  none
}

// The draft with its tip at a tapped corner, if that's on the path or in a straight line from its
// tip.
pub fn Draft.taken_to(take self, point: Point, counter: Counter, layout: Layout) -> Draft? {
  @back_up_to(point, counter, layout)
  if @tip_place(counter, layout).distance_to(point) <= corner_reach { return self }
  for direction in Direction.all {
    var longer = copy self
    while longer.step(direction, counter) is none {
      if longer.tip_place(counter, layout).distance_to(point) <= corner_reach { return longer }
    }
  }

  none
}

fn Draft.tip_place(self, counter: Counter, layout: Layout) -> Point {
  layout.route(@path, counter)[@path.size - 1]
}

fn Draft.back_up_to(edit self, point: Point, counter: Counter, layout: Layout) {
  at = layout.route(@path, counter).find_where(place => place.distance_to(point) <= corner_reach)
    else return
  @path.truncate(at + 1)
}

// The directions in which the pointer leads the tip, with any that isn't a turn first.
fn Draft.ways_toward(self, pointer: Point, counter: Counter, layout: Layout) -> List<Direction> {
  gap = pointer - @tip_place(counter, layout)
  ways = Direction.all.filter(way => {
    lead = gap.x / stamp_width * F64(way.dx) + gap.y / stamp_height * F64(way.dy)
    lead > if @would_turn(way) { lead_to_turn } else { lead_to_go_on }
  })

  ways.sorted_by(way => @would_turn(way))
}

fn Draft.would_turn(self, direction: Direction) -> Bool {
  next = @tip().step(direction) else return false
  grid.turns_at(@path + [next], @path.size - 1)
}
