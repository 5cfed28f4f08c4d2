import ./helpers { cell, orchard, path, puzzle_on }

test "an untorn sheet lies in the middle of the blotter" {
  layout = Layout(Counter(orchard()))
  expect (layout.width, layout.height) == (488.0, 448.0)
  expect layout.place_of(cell(1, 2)) == Point { x: 144.0, y: 284.0 }
  expect layout.stamp_at(Point { x: 243.0, y: 285.0 }) == cell(1, 2)
  expect layout.stamp_at(Point { x: 20.0, y: 285.0 }) is none
}

test "a torn corner moves up and left, the rest moves down and right, and a sale moves nothing" {
  var counter = Counter(orchard())
  counter.tear(path(2, 0, "DDLL"))
  if each(false, true) { counter.sell(1, cell(0, 0), "PEAR") }
  layout = Layout(counter)
  expect layout.place_of(cell(0, 0)) == Point { x: 36.0, y: 36.0 }
  expect layout.place_of(cell(2, 0)) == Point { x: 252.0, y: 52.0 }
  expect layout.corner_between(Corner { x: 2, y: 0 }) == Point { x: 244.0, y: 44.0 }
}

test "however it's torn, no stamp covers another or leaves the blotter" (choices: List<(u8, u8)>) {
  var counter = Counter(orchard())
  for (piece_choice, tear_choice) in choices {
    tears = counter.pieces[piece_choice % counter.pieces.size].tears(2)
    if not tears.is_empty() { counter.tear(tears[tear_choice % tears.size]) }
  }

  layout = Layout(counter)
  places = counter.sheet.whole().cells.map(cell => layout.place_of(cell))
  for at, a in places {
    expect 0.0 < a.x < layout.width - stamp_width and 0.0 < a.y < layout.height - stamp_height
    for b in places[..at] {
      expect (a.x - b.x).abs() > stamp_width - 0.001 or (a.y - b.y).abs() > stamp_height - 0.001
    }
  }
}

test "however the largest sheet is torn, no tag comes within a dot's radius of any corner" (
  choices: [u8; 6],
) {
  set_time_limit(2m)
  var counter = Counter(puzzle_on("2027-03-01", :evening).sheet)
  for at, choice in choices {
    tears = counter.pieces[at].tears(3)
    if tears.is_empty() { break }
    counter.tear(tears[choice * tears.size / 256])
  }

  layout = Layout(counter)
  corners = counter.pieces.flat_map(piece => {
    grid.all_corners()
      .filter(corner => piece.cells.any(cell => cell.has_corner(corner)))
      .map(corner => layout.corner_on(piece, corner))
  })

  for tag in counter.pieces.map(piece => layout.tag_on(piece)) {
    for corner in corners {
      nearest = Point {
        x: corner.x.clamp(tag.x, tag.x + tag_width),
        y: corner.y.clamp(tag.y, tag.y + tag_height),
      }

      // A dot's radius is 8 with its outline, and the tag's outline adds 0.75.
      expect nearest.distance_to(corner) >= 8.75
    }
  }
}
