import test_tabs { css, open_tab }
import ./changes
import ./counter { Move }
import ./helpers { cell, orchard, path }
import ./player { clear_by_hints, clear_morning, open_title, receipt, store_progress, tear }
import ./progress { Progress }
import ./sheet { Sheet }

with test_tabs

test "the receipt counts sheets and hints, and can be copied" {
  tab = open_tab("/")
  for _ in 0..2 {
    tear(tab, [(2, 0), (2, 3)])
    tab.click("Fresh sheet")
  }

  // Asking for the stamps a second time is free, so these come to four hints.
  for _ in 0..4 { tab.click(css(".seat-0 .clue button")) }
  tab.click("Show a tear")
  expect not tab.is_visible("Everyone is served!")
  clear_morning(tab)
  expect tab.is_visible("Everyone is served!") and tab.is_disabled("Fresh sheet")
  expect receipt(tab) == ["3 sheets", "4 hints", "3 of 3 words on theme"]
  tab.click("Copy result")
  expect tab.copied() == """
    Tear Along the Perforations, 2027-03-01
    Morning: In the Orchard
    ✉️✉️✉️ Everyone served, with 3 sheets and 4 hints.
    """
}

test "a return visit opens the first sheet that's still to be cleared" {
  tab = open_tab("/")
  clear_morning(tab)
  tab.reload()
  expect open_title(tab) == "Noon"
  expect tab.count(css("[role=tab] svg")) == 1
}

test "each receipt leads to the next sheet, until the day's work is done" {
  set_time_limit(2m)
  tab = open_tab("/")
  clear_morning(tab)
  tab.click("Noon sheet")
  clear_by_hints(tab)
  tab.click("Evening sheet")
  clear_by_hints(tab)
  expect tab.is_visible("The day's work is done!")
  expect receipt(tab) == ["1 sheet", "5 hints", "6 of 6 words on theme"]
}

test "a word that's off the theme clears a sheet too, and the receipt says so" {
  tab = open_tab("/")
  moves: List<Move> = [
    :tear(path(1, 3, "URRR")),
    :tear(path(0, 1, "RRRD")),
    :sell(1, cell(0, 1), "REAP"),
    :sell(2, cell(0, 0), "LEMON"),
  ]
  sheet = Sheet { ..orchard(), letters: "LENMARPOEJMA".bytes }
  var played = Progress {}
  for move in moves { expect changes.apply(edit played, :play(move), sheet) }

  store_progress(tab, :morning, played)
  tab.click(css(".sell"))
  expect receipt(tab) == ["1 sheet", "0 hints", "2 of 3 words on theme"]
}
