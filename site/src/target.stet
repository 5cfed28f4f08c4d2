// What's under the pointer. All distances are in the board's own units.
import ./counter { Counter }
import ./draft { Draft, corner_reach, starts_of }
import ./grid { Cell, Corner }
import ./layout { Layout, Point, tag_height, tag_width }
import ./prospects { Offer }

// The pointer is right on a gold dot if it's this near.
const dot_reach = 16.0

// A pencil stroke has to come this near to the middle of a stamp.
const pencil_reach = 48.0

// A swollen dot may reach this far over a tag, so that much of the tag counts as what's under it.
const tag_rim = layout.swollen_dot_radius + layout.dot_outline / 2.0 - layout.tag_inset

// These lie one over another, and are listed from the top down. A press is on the topmost.
pub type Target =
  // A "Sell" tag.
  | tag(Offer)
  // A corner that the unfinished tear can be taken to, with the draft that this makes.
  | draft_corner(Draft)
  // A corner where a tear can start, with a draft that starts there.
  | start(Draft)
  // A stamp of a piece that's for sale.
  | for_sale(Offer)
  // Any other stamp, or the place that a sold one has left.
  | stamp(Cell)
  | blotter

pub fn at(
  point: Point,
  unfinished: Draft?,
  offers: [Offer],
  counter: Counter,
  layout: Layout,
) -> Target {
  stamp = layout.stamp_at(point)
  offer: read Offer? = offers.first_where(it => stamp is some(cell) and it.piece.has(cell))

  // On a piece that's for sale, only a press right on a dot starts a tear.
  reach = if offer is none { corner_reach } else { dot_reach }
  tag_at(point, offers, layout).map(it => Target.tag(it))
    else unfinished?.taken_to(point, counter, layout).map(it => Target.draft_corner(it))
    else start_within(reach, point, counter, layout).map(it => Target.start(it))
    else offer.map(it => Target.for_sale(it))
    else stamp.map(it => Target.stamp(it))
    else :blotter
}

fn tag_at(point: Point, offers: [Offer], layout: Layout) -> Offer? {
  offers.first_where(offer => {
    offset = point - layout.tag_on(offer.piece)
    tag_rim < offset.x < tag_width - tag_rim and tag_rim < offset.y < tag_height - tag_rim
  })
}

// Where a drag that's passing this point could start a tear, whatever piece it's over.
pub fn start_near(point: Point, counter: Counter, layout: Layout) -> Draft? {
  start_within(corner_reach, point, counter, layout)
}

// A dot lies on its own piece, which may have drifted far from the others that have its corner. So
// a tear starts either right on a dot, or within reach of the corner's place between the pieces.
fn start_within(reach: F64, point: Point, counter: Counter, layout: Layout) -> Draft? {
  corner = dot_at(point, counter, layout)
    else grid.all_corners().first_where(it => layout.corner_between(it).distance_to(point) <= reach)
  Draft.at(try corner, counter)
}

fn dot_at(point: Point, counter: Counter, layout: Layout) -> Corner? {
  for piece in counter.pieces {
    corner = grid.all_corners()
        .first_where(it => layout.corner_on(piece, it).distance_to(point) <= dot_reach)
      else continue
    if starts_of(piece).any(start => start.corner == corner) { return corner }
  }

  none
}

// A pencil stroke that only clips a stamp's corner leaves it alone.
pub fn stamp_well_under(point: Point, layout: Layout) -> Cell? {
  stamp = try layout.stamp_at(point)
  if layout.middle_of(stamp).distance_to(point) <= pencil_reach { stamp } else { none }
}
