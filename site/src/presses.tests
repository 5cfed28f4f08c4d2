// A press does just one thing, and only to what the player could see under it.
import random
import test_tabs { BoundingBox, BrowserTab, css, open_blank_tab, open_tab, wait }
import ./counter { Counter, Move }
import ./draft
import ./grid { Corner }
import ./helpers { puzzle_on, rim_of }
import ./layout { Layout, Point }
import ./player {
  clock_on, drag, letters, on_board, open_sheet, open_title, pairs, points_of, receipt, red_line,
  saved, sheet_letters, sold_letters, store_progress, tear,
}
import ./progress { Progress, counter_after }
import ./prospects
import ./puzzle { Puzzle, Shift }

with test_tabs

fn open_phone() -> BrowserTab {
  tab = open_blank_tab()
  tab.add_touch_screen()
  tab.resize(390, 844)
  tab.visit("/")
  tab
}

// Drags a finger through these places, or taps if there's only one.
fn touch(tab: BrowserTab, places: [(F64, F64)]) {
  for at, (across, down) in places {
    (x, y) = on_board(across, down)
    if at == 0 {
      tab.finger_down(css("#board"), x, y)
    } else {
      tab.finger_move(css("#board"), x, y)
    }
  }

  tab.finger_up()
}

fn tear_by_touch(tab: BrowserTab, corners: [(Int, Int)]) {
  touch(tab, corners.map(((x, y)) => (F64(x), F64(y))))
}

fn leave_only_trowel() -> BrowserTab {
  tab = open_phone()
  tab.tap("Evening")
  tear_by_touch(tab, [(0, 3), (2, 3), (2, 1), (1, 1), (1, 0)])
  tear_by_touch(tab, [(5, 5), (5, 4), (1, 4), (1, 3)])
  tear_by_touch(tab, [(3, 4), (3, 0)])
  tear_by_touch(tab, [(3, 2), (4, 2), (4, 1), (6, 1)])
  tear_by_touch(tab, [(3, 3), (5, 3), (5, 1)])
  for label in tab.texts(css(".sell")) {
    if label != "Sell TROWEL" { tab.tap(css(".sell", text: label)) }
    wait(1s)
  }

  tab.scroll_by(css(".queue"), 0.0, -2000.0)
  tab
}

test "the tap that sells the last piece doesn't open the next sheet" {
  set_time_limit(2m)
  tab = leave_only_trowel()
  touch(tab, [(3.4, 4.8)])
  wait(1s)
  expect open_title(tab) == "Evening" and receipt(tab)[..2] == ["1 sheet", "0 hints"]
  tab.tap("Morning sheet")
  expect open_title(tab) == "Morning"
}

test "the tap that sells the last piece doesn't copy the result" {
  set_time_limit(2m)
  tab = leave_only_trowel()
  tab.set_clipboard("a shopping list")
  touch(tab, [(1.4, 4.8)])
  wait(1s)
  expect tab.is_visible("Everyone is served!") and tab.copied() == "a shopping list"
  tab.tap("Copy result")
  expect tab.copied()?.starts_with("Tear Along the Perforations, 2027-03-01") == true
}

// Puts these moves on the sheet, as another tab would. Returns where its stamps then lie.
fn set_up(tab: BrowserTab, puzzle: Puzzle, moves: [Move]) -> Layout {
  store_progress(tab, puzzle.shift, Progress { moves }, date: "{puzzle.date}")
  wait(1s)
  Layout(counter_after(moves, puzzle.sheet))
}

// The sheet's own tears, and then its sales, with this customer's last.
fn clearing(puzzle: Puzzle, last: Int) -> List<Move> {
  puzzle.tears.map(path => Move.tear(path))
    + puzzle.answers
      .sorted_by(answer => answer.customer == last)
      .map(answer => Move.sell(answer.customer, answer.piece.cells[0], answer.word))
}

fn tap_at(tab: BrowserTab, point: Point) {
  tab.finger_down(css("#board"), point.x, point.y)
  tab.finger_up()
}

// The top left and bottom right of each match, in the board's own units.
fn places_of(tab: BrowserTab, target: Str, layout: Layout) -> List<(Point, Point)> {
  if tab.count(target) == 0 { return [] }
  board = tab.bounding_box(css("#board"))
  scale = layout.width / board.width
  tab.bounding_boxes(target).map(box => {
    from = Point { x: box.x - board.x, y: box.y - board.y } * scale
    (from, from + Point { x: box.width, y: box.height } * scale)
  })
}

const screens = [(320, 568), (375, 667), (390, 844), (412, 915), (844, 390), (1280, 800)]

// Touches are slow to test, so these two aim just where a control is about to come.
test "on any screen, a tap on the last piece sells it and does nothing else" {
  set_time_limit(3m)
  tab = open_phone()
  tab.set_reduced_motion(each(false, true))
  tab.set_clipboard("a shopping list")
  var rng = random.new(1), taps = 0
  for at, (width, height) in screens {
    tab.resize(width, height)
    puzzle = puzzle_on("2027-03-01", Shift.all[at % 3])
    tab.click(puzzle.shift.title)
    tab.store(:local, "album", none)
    layout = set_up(tab, puzzle, clearing(puzzle, 0))
    for (from, to) in places_of(tab, css(".receipt button"), layout) {
      // The receipt slides up, so a button covers its own foot all the way.
      point = Point { x: from.x + (to.x - from.x) * (0.1 + 0.8 * rng.float()), y: to.y - 8.0 }
      stamp = layout.stamp_at(point) else continue
      last = puzzle.answers.find_where(answer => answer.piece.has(stamp)) else panic("it's sold")
      moves = clearing(puzzle, last)
      _ = set_up(tab, puzzle, moves[..moves.size - 1])
      tap_at(tab, point)
      expect open_title(tab) == puzzle.shift.title and tab.copied() == "a shopping list"
      expect saved(tab, puzzle.shift).moves == moves
      taps += 1
    }
  }

  expect taps >= 6
}

// The point that's furthest toward a box's middle, and yet counts as a tap on the corner.
fn toward(box: (Point, Point), corner: Point) -> Point {
  middle = (box.0 + box.1) / 2.0
  corner + (middle - corner) * (38.0 / middle.distance_to(corner))
}

// Whether the tear frees a word, and ends at a foot of the stamp that gets its tag.
fn ends_by_a_tag(path: [Corner], puzzle: Puzzle) -> Bool {
  (torn, end) = (counter_after([:tear(path)], puzzle.sheet), path[path.size - 1])
  torn.pieces.any(piece => {
    piece.middle().has_corner(end)
      and piece.middle().row < end.y
      and prospects.of(piece, torn, puzzle.issue) is :sellable(_)
  })
}

test "a tap that finishes a tear makes that tear and nothing else" {
  set_time_limit(3m)
  tab = open_phone()
  var taps = 0
  for shift in Shift.all {
    puzzle = puzzle_on("2027-03-01", shift)
    tab.click(shift.title)
    for path in puzzle.sheet.whole().tears(shift.max_turns) {
      if not ends_by_a_tag(path, puzzle) { continue }
      tag = places_of(tab, css(".tag"), set_up(tab, puzzle, [:tear(path)]))[0]
      route = set_up(tab, puzzle, []).route(path, counter_after([], puzzle.sheet))
      drag(tab, pairs(path[..path.size - 1]))
      tab.pointer_up()
      tap_at(tab, toward(tag, route[route.size - 1]))
      expect saved(tab, shift).moves == [Move.tear(path)]
      taps += 1
    }
  }

  expect taps == 2
}

test "a touch that began before the receipt came presses nothing on it" {
  set_time_limit(2m)
  (tab, puzzle) = (open_phone(), puzzle_on("2027-03-01", :morning))
  tab.set_clipboard("a shopping list")
  moves = clearing(puzzle, 0)
  _ = set_up(tab, puzzle, moves)
  button = tab.bounding_box(each("Copy result", "Noon sheet"))
  page = tab.bounding_box(css(".office"))
  _ = set_up(tab, puzzle, moves[..moves.size - 1])
  tab.finger_down(css(".office"), button.x - page.x + 20.0, button.y - page.y + 10.0)
  store_progress(tab, :morning, Progress { moves })
  tab.finger_up()
  expect open_title(tab) == "Morning" and tab.copied() == "a shopping list"
}

fn dots_under_tags(tab: BrowserTab) -> List<BoundingBox> {
  tags = tab.bounding_boxes(css(".tag"))
  tab.bounding_boxes(css(".start")).filter(dot => tags.any(tag => tag.overlaps(dot)))
}

test "a drag from a dot that's beside a tag tears, and the tag still sells"
    with Clock = clock_on("2026-12-06") {
  set_time_limit(2m)
  tab = open_sheet(:noon)
  expect sheet_letters(tab) == "SIWHPNKRIESOEVEPONOC"
  tear(tab, [(4, 4), (4, 2), (2, 2), (2, 4)])
  expect dots_under_tags(tab) == []

  // The dot is at (244, 396), and swells over the tag's rim once the mouse is on it.
  for x in [244.0, 255.0] { tab.point_at(css("#board"), x, 396.0) }
  tab.pointer_down()
  expect tab.count(css(".trace")) == 1
  tab.press("escape")
  tab.pointer_up()
  tear(tab, [(2, 3), (0, 3)])
  expect letters(tab, "useless") == "PO" and tab.is_visible("0 of 4 served")
  tab.click(css(".tag", text: "Sell OVEN"))
  expect sold_letters(tab) == "OVEN"
}

test "a tap on the dot where the red line starts begins a tear, and sells nothing"
    with Clock = clock_on("2026-12-10") {
  set_time_limit(2m)
  tab = open_phone()
  tab.tap("Evening")
  tear_by_touch(tab, [(4, 5), (4, 4), (1, 4), (1, 5)])
  tear_by_touch(tab, [(3, 4), (3, 3), (0, 3)])
  tear_by_touch(tab, [(4, 4), (5, 4), (5, 0)])
  tab.tap("Show a tear")
  (line, start) = (red_line(tab), points_of(tab, css(".red-line"))[0])
  expect start.distance_to(Point { x: 544.0, y: 404.0 }) < 40.0
  tap_at(tab, start)
  expect tab.texts(css(".tag")).sorted() == ["Sell BAG", "Sell PARCEL", "Sell SACK"]
  expect tab.count(css(".trace")) == 1 and red_line(tab) == line
}

// Calls `look` after each of the tears that a week's evenings were made from, on the page.
fn through_a_week(tab: BrowserTab, look: fn(Puzzle, Counter, Layout)) {
  for day in reverse 10..=16 {
    puzzle = puzzle_on("2027-12-{day}", :evening)
    tab.click("Evening")
    tears = puzzle.tears.map(path => Move.tear(path))
    for count in 1..=tears.size {
      look(puzzle, counter_after(tears[..count], puzzle.sheet), set_up(tab, puzzle, tears[..count]))
    }

    tab.click("Day before")
  }
}

fn holds(outer: BoundingBox, inner: BoundingBox) -> Bool {
  outer.x <= inner.x
    and inner.x + inner.width <= outer.x + outer.width
    and outer.y <= inner.y
    and inner.y + inner.height <= outer.y + outer.height
}

test "no tag covers a dot or another tag, and each has room for its words"
    with Clock = clock_on("2027-12-16") {
  set_time_limit(3m)
  tab = open_tab("/")
  through_a_week(tab, (_, _, _) => {
    if tab.count(css(".tag")) == 0 { return }
    expect tab.count(css(".start")) == 0 or dots_under_tags(tab) == []
    (tags, words) = (tab.bounding_boxes(css(".tag rect")), tab.bounding_boxes(css(".tag text")))
    for at, tag in tags {
      expect holds(tag, words[at]) and not tags[..at].any(other => other.overlaps(tag))
    }
  })
}

test "a press on a dot starts a tear, even where the dot lies over a piece that's for sale"
    with Clock = clock_on("2027-12-16") {
  set_time_limit(3m)
  tab = open_tab("/")
  var presses = 0
  through_a_week(tab, (puzzle, counter, layout) => {
    for_sale =
      counter.pieces.filter(piece => prospects.of(piece, counter, puzzle.issue) is :sellable(_))
    for piece in counter.pieces {
      if for_sale.has(piece) { continue }
      for start in draft.starts_of(piece) {
        point = rim_of(layout.corner_on(piece, start.corner)).first_where(
          it => layout.stamp_at(it) is some(stamp) and for_sale.any(p => p.has(stamp))
        ) else continue
        tab.point_at(css("#board"), point.x, point.y)
        tab.pointer_down()
        expect tab.count(css(".trace")) == 1
        tab.press("escape")
        tab.pointer_up()
        presses += 1
      }
    }
  })

  expect presses > 0
}
