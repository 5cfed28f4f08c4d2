import ./helpers { cell, orchard, orchard_answers, path, tear_hint, way_through_orchard }
import ./pencil { Mark }
import ./progress { RedLine, counter_after }
import ./wishes { Wish }

test "each sheet in a drawer keeps its own play, however many others there are" {
  hint = tear_hint(Counter(orchard()))
  others = List.filled_by(each(1, 1000), number => "other {number}")
  var drawer = Drawer()
  for name in [Text("twice")] + others + ["twice"] { expect drawer.apply(name, orchard(), hint) }
  expect drawer.find("twice").red_lines_paid_for == 2
  expect others.all(name => drawer.find(name).red_lines_paid_for == 1)
}

test "pencils and hints are saved beside the moves, and outlast a fresh sheet" {
  (sheet, stamp) = (orchard(), cell(3, 2))
  (first, second) = (Mark { customer: 0, stamp: cell(0, 0) }, Mark { customer: 2, stamp })
  torn = counter_after([:tear(path(2, 0, "DDLL"))], sheet)
  way = way_through_orchard(torn) else panic("it can be cleared")
  changes: List<Change> = [
    :take_fresh_sheet(Counter(sheet)),
    :mark(first, Counter(sheet)),
    :play(:tear(path(2, 0, "DDLL"))),
    :mark(second, Counter(sheet)),
    tear_hint(torn),
    :ask(1, way, orchard_answers()),
    :check(torn, false),
    :rub_out(first.stamp),
  ]
  var drawer = Drawer()
  for change in changes { expect drawer.apply("today", sheet, change) }
  var wishes = orchard_answers().map(answer => Wish.for_sale(answer, sheet))
  wishes[1].told = :letter
  notes = Progress {
    marks: [second],
    clues_paid_for: [1],
    red_lines_paid_for: 1,
    checks_paid_for: 1,
    wishes_at_last_hint: wishes,
  }

  last_red_line = RedLine { path: path(2, 2, "RUR"), plan: [] }
  expect drawer.find("today")
    == Progress { ..notes, moves: [:tear(path(2, 0, "DDLL"))], last_red_line }
  expect drawer.apply("today", sheet, :take_fresh_sheet(torn))
  expect drawer.find("today") == Progress { ..notes, copies_given_up: 1 }
}
