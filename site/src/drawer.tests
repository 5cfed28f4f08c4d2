import ./counter { Sale }
import ./helpers { cell, orchard, path }
import ./pencil { Mark }
import ./progress { counter_after }

test "a drawer keeps the sheet that was played longest ago" {
  var drawer = Drawer()
  for number in 0..60 { expect drawer.apply("{number}", orchard(), :show_tear) }
  for name in ["0", "60"] { expect drawer.apply(name, orchard(), :show_tear) }
  expect ["0", "1", "2", "60"].map(name => drawer.find(name).tears_shown) == [2, 1, 1, 1]
}

test "pencils and hints are saved beside the moves, and outlast a fresh sheet" {
  (sheet, stamp) = (orchard(), cell(3, 2))
  (first, second) = (Mark { customer: 0, stamp: cell(0, 0) }, Mark { customer: 2, stamp })
  (pear, _) = sheet.whole().tear(path(2, 0, "DDLL"), 2)
  changes: List<Change> = [
    :take_fresh_sheet(Counter(sheet)),
    :mark(first, Counter(sheet)),
    :play(:tear(path(2, 0, "DDLL"))),
    :mark(second, Counter(sheet)),
    :show_tear,
    :ask(2, Sale { customer: 1, piece: pear, word: "PEAR" }),
    :rub_out(first.stamp),
  ]
  var drawer = Drawer()
  for change in changes { expect drawer.apply("today", sheet, change) }
  notes = Progress { marks: [second], clues: [1], tears_shown: 1 }
  expect drawer.find("today") == Progress { ..notes, moves: [:tear(path(2, 0, "DDLL"))] }
  torn = counter_after(drawer.find("today").moves, sheet)
  expect drawer.apply("today", sheet, :take_fresh_sheet(torn))
  expect drawer.find("today") == Progress { ..notes, sheets_spoiled: 1 }
}
