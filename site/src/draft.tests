import ./helpers { orchard, path, point }
import ./sheet { Sheet }
import ./target { start_near }

fn dragged(points: [(F64, F64)]) -> (List<Corner>, Fault?) {
  counter = Counter(orchard())
  layout = Layout(counter)
  var draft = start_near(point(points[0].0, points[0].1), counter, layout) else panic("no start")
  var obstacle: Fault? = none
  for (x, y) in points { obstacle = draft.follow(point(x, y), counter, layout) }
  (draft.path, obstacle)
}

test "the tip follows an unsteady pointer without turning" {
  expect dragged([(2.0, 0.0), (2.6, 1.0), (1.4, 2.0), (2.3, 2.6)]) == (path(2, 0, "DDD"), none)
}

test "a quick drag that skips ahead takes one turn, and not a staircase" {
  expect dragged([(2.0, 0.0), (0.0, 2.0)]) == (path(2, 0, "DDLL"), none)
}

test "dragging back rubs the tear out" {
  expect dragged([(2.0, 0.0), (2.0, 2.0), (0.0, 2.0), (2.0, 1.0)]).0 == path(2, 0, "D")
  expect dragged([(2.0, 0.0), (2.0, 2.0), (2.0, -1.0)]).0 == path(2, 0, "")
}

test "the tip stops at the edge, and at a turn too many" {
  expect dragged([(2.0, 0.0), (2.0, 5.0)]) == (path(2, 0, "DDD"), :past_edge)
  zigzag = [(1.0, 0.0), (1.0, 1.0), (2.0, 1.0), (2.0, 2.0), (3.0, 2.0)]
  expect dragged(zigzag) == (path(1, 0, "DRD"), :too_many_turns)
}

test "a tap takes the tip along a straight line, and never round a corner" {
  counter = Counter(orchard())
  layout = Layout(counter)
  start = Draft { path: path(2, 0, "") }
  expect start.taken_to(point(0.0, 2.0), counter, layout) is none
  expect start.taken_to(point(2.5, 1.5), counter, layout) is none
  halfway = start.taken_to(point(2.0, 2.0), counter, layout) else panic("it's straight down")
  finished = halfway.taken_to(point(0.0, 2.0), counter, layout) else panic("it's straight across")
  expect not halfway.is_complete(counter) and finished.is_complete(counter)
  expect finished.path == path(2, 0, "DDLL")
}

test "wherever the pointer goes, the draft is the start of a legal tear" (moves: List<(u8, u8)>) {
  var counter = Counter(orchard())
  counter.tear(path(0, 1, "RU"))
  var draft = Draft { path: path(1, 1, "") }
  for (x, y) in moves {
    _ = draft.follow(Point { x: F64(x) * 2.0, y: F64(y) * 2.0 }, counter, Layout(counter))
    expect draft.path.size == 1 or counter.fault_in(draft.path) is none | some(:unfinished)
  }
}

test "on the largest sheet, however its pieces have drifted, every tear can be traced" (
  choices: [u8; 10],
) {
  set_time_limit(2m)
  letters = List.filled(30, u8('A'))
  var counter = Counter(Sheet { columns: 6, rows: 5, letters, orders: [], max_turns: 3 })
  for choice in choices {
    tears = counter.pieces.flat_map(piece => piece.tears(3))
    if tears.is_empty() { return }
    wanted = tears[choice * tears.size / 256]
    layout = Layout(counter)
    places = layout.route(wanted, counter)
    start = start_near(places[0], counter, layout) else panic("its dot can't be pressed")
    var by_drag = copy start, by_taps = copy start
    for at in 1..wanted.size {
      if at < wanted.size - 1 and not grid.turns_at(wanted, at) { continue }
      expect by_drag.follow(places[at], counter, layout) is none
      by_taps = by_taps.taken_to(places[at], counter, layout) else panic("a tap missed its corner")
    }

    expect by_drag.path == wanted and by_taps.path == wanted
    counter.tear(wanted)
  }
}
