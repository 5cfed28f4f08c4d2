// What customers say of marked stamps, on their cards and under the sheet.
import random
import test_tabs { BrowserTab, css, open_tab }
import ./counter { Counter }
import ./helpers { puzzle_on }
import ./lots
import ./pencil { Mark }
import ./progress { Progress }
import ./puzzle { Shift }
import ./stamp_set
import ./way
import ./player {
  advice, clear_morning, letters, mark_for, open_sheet, receipt, remarks, store_progress,
  take_fresh_sheet, tear, tear_round_jam,
}

with test_tabs

const sigh = [(0, 0), (0, 1), (0, 2), (1, 1)]

fn tear_across_noon(tab: BrowserTab) { tear(tab, [(0, 2), (5, 2)]) }

// The card and the line under the sheet both have this remark.
fn expect_says(tab: BrowserTab, seat: Int, remark: Str) {
  expect remarks(tab)[seat] == remark
  expect advice(tab) == "{tab.texts(css(".customer h3"))[seat]}: “{remark}”"
}

test "stamps that are marked on both sides of a tear aren't in one piece, even after a reload" {
  set_time_limit(2m)
  tab = open_sheet(:noon)
  tear_across_noon(tab)
  mark_for(tab, 1, [(2, 0), (3, 0), (2, 1), (3, 1)])
  expect_says(tab, 1, "COLD would do!")
  mark_for(tab, 0, sigh)
  expect_says(tab, 0, "SIGH, but not in one piece.")
  tab.reload()
  tab.click("Noon")
  expect remarks(tab)[1] == "COLD would do!"
  expect_says(tab, 0, "SIGH, but not in one piece.")
}

test "a tear through marks keeps them, and they'd do again on a fresh sheet" {
  set_time_limit(2m)
  tab = open_sheet(:noon)
  mark_for(tab, 2, [(0, 0), (0, 1), (0, 2), (1, 0), (1, 1), (1, 2)])
  expect_says(tab, 2, "SLEIGH would do!")
  tear_across_noon(tab)
  expect_says(tab, 2, "SLEIGH, but not in one piece.")
  expect letters(tab, "seat-2") == "SEGIHL"
  take_fresh_sheet(tab)
  expect_says(tab, 2, "SLEIGH would do!")
}

test "marks do as a piece of their own, but not once they're parted or one of them is sold" {
  set_time_limit(2m)
  tab = open_tab("/")
  mark_for(tab, 0, [(0, 0), (0, 1), (0, 2)])
  tear(tab, [(1, 0), (1, 3)])
  expect remarks(tab)[0] == "ALE would do!" and tab.texts(css(".seat-0 .sell")) == ["Sell ALE"]
  take_fresh_sheet(tab)
  tear(tab, [(0, 1), (3, 1), (3, 2), (4, 2)])
  expect remarks(tab)[0] == "ALE, but not in one piece."
  tab.click(css(".seat-2 .sell", text: "Sell LEMON"))
  expect remarks(tab)[0] == "A word of 3 letters, please."
}

test "a tear through a clue's marks keeps the clue, and the remark is no hint" {
  set_time_limit(2m)
  tab = open_tab("/")
  for _ in 0..3 { tab.click(css(".seat-2 .clue button")) }
  tear(tab, [(1, 0), (1, 3)])
  expect remarks(tab)[2] == "LEMON, but not in one piece."
  expect tab.texts(css(".seat-2 .wish")) == ["LEMON"] and letters(tab, "seat-2") == "LENMO"
  take_fresh_sheet(tab)
  clear_morning(tab)
  expect receipt(tab)[..2] == ["2 sheets", "3 hints"]
}

test "a remark says nothing of the turns, and letters that make no word make none when parted" {
  set_time_limit(2m)
  tab = open_sheet(:noon)
  mark_for(tab, 0, sigh)
  expect_says(tab, 0, "SIGH would do!")
  mark_for(tab, 1, [(4, 0), (4, 1), (4, 2), (3, 2)])
  expect_says(tab, 1, "That's no word I know.")
  tear_across_noon(tab)
  expect_says(tab, 1, "That's no word I know.")
}

test "a tear that runs beside the marks, and parts none of them, changes no remark" {
  set_time_limit(2m)
  tab = open_tab("/")
  mark_for(tab, 1, [(1, 0), (2, 0), (3, 0), (3, 1)])
  expect_says(tab, 1, "OMEN would do!")
  tear_round_jam(tab)
  expect tab.texts(css(".tag")) == ["Sell JAM"] and remarks(tab)[1] == "OMEN would do!"
}

// The answer comes from the tears' paths, and not from the pieces that the page looks at. Each tear
// arrives as another tab's would.
test "any marked word would do for just as long as no tear has run between two of its stamps" {
  set_time_limit(2m)
  shift = each(Shift.all)
  puzzle = puzzle_on("2027-03-01", shift)
  sheet = puzzle.sheet
  found = lots.on(Counter(sheet), puzzle.issue)
  tab = open_sheet(shift)
  var rng = random.new(1)
  for _ in 0..12 {
    lot = found[rng.below(found.size)]
    customer = sheet.orders.find(lot.word.size) else panic("a lot has a buyer")
    marked = stamp_set.cells_in(lot.stamps, sheet)
    var played = Progress { marks: marked.map(stamp => Mark { customer, stamp }) }
    var counter = Counter(sheet), is_cut = false
    for _ in 0..3 {
      tears = counter.pieces.flat_map(piece => piece.tears(2))
      path = tears[rng.below(tears.size)]
      counter.tear(path)
      played.moves.push(:tear(path))
      is_cut = is_cut or way.cuts(path, marked)
      store_progress(tab, shift, played)
      expect remarks(tab)[customer]
        == if is_cut { "{lot.word}, but not in one piece." } else { "{lot.word} would do!" }
    }
  }
}
