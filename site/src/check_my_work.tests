// "Check my work", on the page.
import test_tabs { css, open_tab, role }
import ./player {
  advice, check_work, clear_morning, letters, mark_for, miss_the_save_of, open_sheet, points_of,
  receipt, remarks, take_fresh_sheet, tap, tear, tear_round_jam,
}

with test_tabs

const can_be_cleared = "This sheet can still be cleared."

test "a check is one hint, and is free to repeat until the marks change, even after a reload" {
  set_time_limit(2m)
  tab = open_tab("/")
  expect check_work(tab) == can_be_cleared
  mark_for(tab, 0, [(0, 0)])
  expect not tab.is_visible(can_be_cleared)
  expect check_work(tab) == can_be_cleared
  tab.reload()
  expect check_work(tab) == can_be_cleared
  clear_morning(tab)
  expect receipt(tab)[1] == "2 hints" and not tab.is_visible("Check my work")
}

test "the answer goes with a tear or a sale, and doesn't come back when a mark is rubbed out" {
  set_time_limit(2m)
  tab = open_tab("/")
  expect check_work(tab) == can_be_cleared
  mark_for(tab, 0, [(0, 0), (0, 0)])
  expect letters(tab, "marked") == "" and not tab.is_visible(can_be_cleared)
  expect check_work(tab) == can_be_cleared
  tear_round_jam(tab)
  expect not tab.is_visible(can_be_cleared) and check_work(tab) == can_be_cleared
  tab.click(css(".sell"))
  expect not tab.is_visible(can_be_cleared) and check_work(tab) == can_be_cleared
  take_fresh_sheet(tab)
  expect not tab.is_visible(can_be_cleared)
  clear_morning(tab)
  expect receipt(tab)[1] == "4 hints"
}

test "the tear that spoiled the sheet is numbered and drawn, and then a fresh sheet doesn't ask" {
  set_time_limit(2m)
  tab = open_sheet(:evening)
  tear(tab, [(3, 0), (3, 2), (4, 2), (4, 1), (6, 1)])
  tab.click(css(".sell"))
  tear(tab, [(1, 0), (1, 5)])
  tear(tab, [(1, 4), (4, 4), (4, 5)])
  expect tab.texts(css(".tag")).sorted() == ["Sell ROW", "Sell TEASE"]
    and letters(tab, "useless") == ""
  expect check_work(tab) == "Tear 2 spoiled this sheet." and tab.count(css(".red-line")) == 0

  // The pieces have drifted, so each point is taken to its nearest corner.
  corners = points_of(tab, css(".spoiler .line")).map(point => {
    (((point.x - 44.0) / 100.0).round(), ((point.y - 44.0) / 120.0).round())
  })

  expect corners == List.filled_by(6, y => (1.0, F64(y)))
  tab.click("Fresh sheet")
  expect tab.is_visible("0 of 6 served") and tab.count(css(".spoiler")) == 0
}

test "a spoiled copy costs one hint however it changes, and the next copy costs another" {
  set_time_limit(2m)
  tab = open_tab("/")
  for _ in 0..2 {
    tear(tab, [(1, 0), (1, 3)])
    expect check_work(tab) == "Tear 1 spoiled this sheet."
    tab.click(css(".sell"))
    tab.click("Fresh sheet")
    tab.click("Cancel")
    tear(tab, [(3, 0), (3, 3)])
    expect letters(tab, "useless") != "" and check_work(tab) == "Tear 1 spoiled this sheet."
    tab.click("Fresh sheet")
  }

  clear_morning(tab)
  expect receipt(tab)[..2] == ["3 sheets", "2 hints"]
}

test "a pencil plan may need too many turns, or leave someone without a word" {
  tab = open_tab("/")
  mark_for(tab, 0, [(0, 0), (0, 1), (0, 2)])
  expect check_work(tab) == "{can_be_cleared} Your pencil plan leaves someone without a word."
  tab.click("Ask Miss Tanaka for the first letter")
  expect tab.texts(css(".seat-2 .wish")) == ["L…"]
  tab.click("Noon")
  mark_for(tab, 0, [(0, 0), (0, 1), (0, 2), (1, 1)])
  expect remarks(tab)[0] == "SIGH would do!"
  expect check_work(tab) == "{can_be_cleared} Your pencil plan can't be torn within the turns."
}

test "a check can be asked for by keyboard, even halfway through a tear" {
  tab = open_tab("/")
  for key in "down enter down".words() { tab.press_in(css("#board"), key) }

  tab.press("tab")
  tab.press_in(role(:button, "Check my work"), "enter")
  expect advice(tab) == can_be_cleared and tab.is_focused("Check my work")
}

test "a tab that has missed another's tear answers for the sheet as it's saved" {
  (tab, other) = (open_tab("/"), open_tab("/", browser: "other"))
  tear(other, [(1, 0), (1, 3)])
  miss_the_save_of(tab, other)
  expect check_work(tab) == "Tear 1 spoiled this sheet." and tab.texts(css(".tag")) == ["Sell ALE"]
}

test "the button and its longest answer fit a small phone, and don't move the sheet" {
  tab = open_tab("/")
  width = each(320, 390)
  tab.resize(width, 700)
  mark_for(tab, 0, [(0, 0), (0, 1), (0, 2)])
  before = tab.bounding_box(css("#board"))
  expect check_work(tab).ends_with("without a word.") and tab.bounding_box(css("#board")) == before
  button = tab.bounding_box(role(:button, "Check my work"))
  expect button.x >= 0.0 and button.x + button.width <= F64(width)
  expect not tab.overflows_horizontally(css("html"))
}

test "every hint gives the check's answer on a spoiled sheet, and that counts once" {
  set_time_limit(2m)
  spoiled = "Tear 1 spoiled this sheet."
  tab = open_tab("/")
  tear(tab, [(1, 0), (1, 3)])
  expect letters(tab, "useless") == "" and not tab.has_text(css("body"), "spoiled")
  tab.click("Fresh sheet")
  tab.click("Cancel")
  tab.click(css(".sell"))
  tab.click("Show a tear")
  expect advice(tab) == spoiled and tab.count(css(".red-line")) == 0
  tap(tab, 1.5, 0.5)
  expect advice(tab) != spoiled
  for _ in 0..3 { tab.click("Ask Dr. Okafor for the first letter") }
  expect advice(tab) == spoiled and tab.is_focused(css("#advice"))
  expect tab.texts(css(".seat-1 .wish")) == [""] and letters(tab, "marked") == "E"
  expect check_work(tab) == spoiled
  tab.reload()
  expect not tab.has_text(css("body"), "spoiled") and check_work(tab) == spoiled
  tab.click("Fresh sheet")
  clear_morning(tab)
  expect receipt(tab)[..2] == ["2 sheets", "1 hint"]
}
