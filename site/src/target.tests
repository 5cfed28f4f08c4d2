import ./helpers { orchard, path, point, puzzle_on, rim_of }

// JAM is torn off today's morning, and has drifted down and right by 8, and the rest up and left.
fn pressed(x: F64, y: F64, is_tracing: Bool) -> Text {
  puzzle = puzzle_on("2027-03-01", :morning)
  var counter = Counter(puzzle.sheet)
  counter.tear(path(1, 3, "URRR"))
  outlook = counter.pieces.map(piece => prospects.of(piece, counter, puzzle.issue))
  offers = prospects.offers(counter, outlook, [])
  unfinished = if is_tracing { Draft.at(Corner { x: 2, y: 0 }, counter) } else { none }
  match at(Point { x, y }, unfinished, offers, counter, Layout(counter)) {
    :tag(offer) => "tag of {offer.word}"
    :draft_corner(it) => "draft to {it.tip().x},{it.tip().y}"
    :start(it) => "start at {it.tip().x},{it.tip().y}"
    :for_sale(offer) => "stamp of {offer.word}"
    :stamp(stamp) => "stamp {stamp.column},{stamp.row}"
    :blotter => "blotter"
  }
}

test pressed {
  // The tag's top left is at (261, 368), and its rim is 3 wide.
  265.0, 385.0, false => "tag of JAM"
  265.0, 385.0, true  => "tag of JAM"
  263.0, 385.0, false => "stamp of JAM"
  // The dot at (236, 276) starts a tear, unless the unfinished one can come out there.
  236.0, 276.0, false => "start at 2,2"
  236.0, 276.0, true  => "draft to 2,2"
  136.0, 36.0, true   => "start at 1,0"
  // These are both 28 from that corner, but only the first is on a piece that's for sale.
  264.0, 304.0, false => "stamp of JAM"
  224.0, 264.0, false => "start at 2,2"
  // This is on JAM too, but right on its corner.
  256.0, 296.0, false => "start at 2,2"
  // These are near no corner.
  186.0, 216.0, false => "stamp 1,1"
  186.0, 216.0, true  => "stamp 1,1"
  10.0, 10.0, false   => "blotter"
}

test "a tear starts where perforations meet the edge, and nowhere else" {
  counter = Counter(orchard())
  expect starts_of(counter.pieces[0]).size == 10
  expect start_near(point(2.2, -0.2), counter, Layout(counter))?.path == path(2, 0, "")
  nowhere = each(point(0.0, 0.0), point(2.0, 1.0), point(1.5, 0.0), point(5.0, 1.0))
  expect start_near(nowhere, counter, Layout(counter)) is none
}

test "however far its piece has drifted, all of a dot starts its own tear" {
  puzzle = puzzle_on("2027-12-{each(1..=31).zero_pad(2)}", :evening)
  var counter = Counter(puzzle.sheet)
  for corners in puzzle.tears {
    counter.tear(corners)
    layout = Layout(counter)
    for piece in counter.pieces {
      for start in starts_of(piece) {
        for point in rim_of(layout.corner_on(piece, start.corner)) {
          expect start_near(point, counter, layout)?.tip() == start.corner
        }
      }
    }
  }
}
