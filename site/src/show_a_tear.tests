// "Show a tear" and its red line, on the page.
import test_tabs { css, open_tab }
import ./player {
  advice, check_work, clear_morning, key_of, letters, mark_for, miss_the_save_of, receipt, red_line,
  take_fresh_sheet, tear, tear_round_jam, tear_round_lemon,
}

with test_tabs

test "the shown tear is drawn on the sheet until the pieces change" {
  tab = open_tab("/")
  tab.click("Show a tear")
  expect red_line(tab) == "144,404 144,284 244,284 344,284 444,284"
  expect advice(tab) == "Try tearing along the red line." and tab.is_disabled("Show a tear")
  tear_round_jam(tab)
  expect tab.count(css(".red-line")) == 0 and tab.is_enabled("Show a tear")
}

test "each sheet keeps its own red line through other sheets, other days and reloads" {
  set_time_limit(2m)
  morning = "144,404 144,284 244,284 344,284 444,284"
  noon = "344,524 344,404 344,284 244,284 244,164 244,44"
  tab = open_tab("/")
  tab.click("Show a tear")
  tab.click("Noon")
  expect red_line(tab) is none
  tab.click("Show a tear")
  expect red_line(tab) == noon
  tab.click("Morning")
  expect red_line(tab) == morning and tab.is_disabled("Show a tear")
  tab.click("Day before")
  expect red_line(tab) is none
  tab.click("Day after")
  expect red_line(tab) == morning and tab.is_disabled("Show a tear")
  tab.reload()
  expect red_line(tab) == morning and tab.is_disabled("Show a tear")
  tab.click("Noon")
  expect red_line(tab) == noon and tab.is_disabled("Show a tear")
  tab.click("Morning")
  clear_morning(tab)
  expect receipt(tab)[1] == "1 hint"
}

test "a red line that has been torn along doesn't come back on a fresh sheet" {
  tab = open_tab("/")
  tab.click("Show a tear")
  tear_round_jam(tab)
  take_fresh_sheet(tab)
  expect red_line(tab) is none and tab.is_enabled("Show a tear")
  tab.reload()
  expect red_line(tab) is none and tab.is_enabled("Show a tear")
}

test "a sale takes the red line away, and that same tear is free to see again" {
  set_time_limit(2m)
  tab = open_tab("/")
  tear_round_jam(tab)
  tab.click("Show a tear")
  line = red_line(tab)
  tab.click(css(".sell"))
  tab.reload()
  expect red_line(tab) is none
  tab.click("Show a tear")
  expect line is not none and red_line(tab) == line
  tear_round_lemon(tab)
  for seat in 1..3 { tab.click(css(".seat-{seat} .sell")) }
  expect receipt(tab)[1] == "1 hint"
}

test "a tab that has missed another's shown tear catches up, and doesn't pay for it again" {
  (tab, other) = (open_tab("/"), open_tab("/", browser: "other"))
  other.click("Show a tear")
  miss_the_save_of(tab, other)
  tab.click("Show a tear")
  key = key_of(:morning)
  expect red_line(tab) == red_line(other) and tab.stored(:local, key) == other.stored(:local, key)
}

test "a sheet whose moves no longer fit comes back without their red line" {
  tab = open_tab("/")
  tear_round_jam(tab)
  tab.click("Show a tear")
  key = key_of(:morning)
  tab.store(:local, key, tab.stored(:local, key)?.replace(`{"x":1,"y":3}`, `{"x":7,"y":3}`))
  expect tab.count(css(".tag")) == 0 and red_line(tab) is none and tab.is_enabled("Show a tear")
}

const omen = [(1, 0), (2, 0), (3, 0), (3, 1)]

test "a shown tear stays through a clue that it agrees with, and goes with one that it doesn't" {
  set_time_limit(2m)
  tab = open_tab("/")
  tear_round_jam(tab)
  tab.click("Show a tear")
  for _ in 0..3 { tab.click(css(".seat-2 .clue button")) }
  expect tab.count(css(".red-line")) == 1 and tab.is_disabled("Show a tear")

  // These rub out four of LEMON's marks, and then mark those stamps for OMEN.
  mark_for(tab, 1, omen)
  mark_for(tab, 1, omen)
  tab.reload()
  expect tab.count(css(".red-line")) == 1 and tab.is_enabled("Show a tear")
  expect letters(tab, "seat-2") == "L" and tab.texts(css(".seat-2 .wish")) == ["LEMON"]
  tab.click(css(".seat-1 .clue button"))
  expect tab.texts(css(".wish")) == ["O…", ""] and letters(tab, "marked") == "ENMO"
  expect tab.count(css(".red-line")) == 0
  tab.reload()
  expect tab.count(css(".red-line")) == 0
}

test "the line under the sheet tells of the latest hint, and of the red line after a reload" {
  set_time_limit(2m)
  (answer, of_the_line) = ("This sheet can still be cleared.", "Try tearing along the red line.")
  tab = open_tab("/")
  expect check_work(tab) == answer
  tab.click("Show a tear")
  line = red_line(tab)
  expect advice(tab) == of_the_line and line is not none
  expect check_work(tab) == answer and red_line(tab) == line
  tab.reload()
  expect advice(tab) == of_the_line
  clear_morning(tab)
  expect receipt(tab)[1] == "2 hints"
}

test "there's no tear to show once every piece is for sale, even on a spoiled sheet" {
  set_time_limit(2m)
  tab = open_tab("/")
  tear(tab, [(1, 0), (1, 3)])
  tear(tab, [(1, 2), (4, 2)])
  tear(tab, [(1, 1), (4, 1)])
  expect tab.texts(css(".tag")).sorted() == ["Sell ALE", "Sell JAM", "Sell MEN", "Sell PRO"]
  expect letters(tab, "useless") == "" and tab.is_disabled("Show a tear")
  expect check_work(tab) == "Tear 1 spoiled this sheet."
}
