import ./helpers { cell, orchard, orchard_answers, path, tear_hint, way_through_orchard }
import ./pencil { Mark }
import ./progress { ShownTear, counter_after }
import ./wishes { Wish }

test "a drawer keeps the sheet that was played longest ago" {
  hint = tear_hint(Counter(orchard()))
  var drawer = Drawer()
  for number in 0..60 { expect drawer.apply("{number}", orchard(), hint) }
  for name in ["0", "60"] { expect drawer.apply(name, orchard(), hint) }
  expect ["0", "1", "2", "60"].map(name => drawer.find(name).tears_shown) == [2, 1, 1, 1]
}

test "pencils and hints are saved beside the moves, and outlast a fresh sheet" {
  (sheet, stamp) = (orchard(), cell(3, 2))
  (first, second) = (Mark { customer: 0, stamp: cell(0, 0) }, Mark { customer: 2, stamp })
  torn = counter_after([:tear(path(2, 0, "DDLL"))], sheet)
  way = way_through_orchard(torn) else panic("it can be cleared")
  changes: List<Change> = [
    :take_fresh_sheet(Counter(sheet)),
    :mark(first, Counter(sheet)),
    :play(:tear(path(2, 0, "DDLL"))),
    :mark(second, Counter(sheet)),
    tear_hint(torn),
    :ask(1, way, orchard_answers()),
    :check(torn, false),
    :rub_out(first.stamp),
  ]
  var drawer = Drawer()
  for change in changes { expect drawer.apply("today", sheet, change) }
  var wishes = orchard_answers().map(answer => Wish.for_sale(answer, sheet))
  wishes[1].told = :letter
  notes = Progress { marks: [second], clues: [1], tears_shown: 1, checks: 1, wishes }
  shown_tear = ShownTear { path: path(2, 2, "RUR"), plan: [] }
  expect drawer.find("today")
    == Progress { ..notes, moves: [:tear(path(2, 0, "DDLL"))], shown_tear }
  expect drawer.apply("today", sheet, :take_fresh_sheet(torn))
  expect drawer.find("today") == Progress { ..notes, sheets_spoiled: 1 }
}
