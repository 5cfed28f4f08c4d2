import test_tabs { css, open_blank_tab, open_tab }
import ./player {
  clear_morning, clock_on, drag, receipt, remarks, sheet_letters, sold_letters, tear,
  tear_round_jam, tear_round_lemon,
}

with test_tabs

// A test's clock starts on March 1, 2027.
test "the page opens on today's first sheet, and has a tab for each of the others" {
  tab = open_tab("/")
  expect tab.is_visible("Mar 1, 2027")
  expect sheet_letters(tab) == "LENMARPOEJMA"
  tab.click("Noon")
  expect tab.count(css("#board .letter")) == 20
  tab.click("Evening")
  expect tab.count(css("#board .letter")) == 30
}

// puzzle.tests pins these in native code, and here the page's own JavaScript has to agree.
test "a date has the same sheets in any language and time zone" {
  tab = open_blank_tab()
  (language, zone) = each(("en", "UTC"), ("tr", "Europe/Istanbul"), ("ja", "Asia/Tokyo"))
  tab.set_language(language)
  tab.set_time_zone(zone)
  tab.visit("/")
  sheets = ["Morning", "Noon", "Evening"].map(shift => {
    tab.click(shift)
    sheet_letters(tab)
  })

  expect sheets == ["LENMARPOEJMA", "SEDCTGILONHLIMTREFIE", "AARLLYEDNIBOSPTEDITCELETEROWLV"]
}

// The first release saved this text, so leave it as it is.
const saved_noon = [
  `{"sheets":[{"name":"2027-03-01 noon","progress":{"moves":[`,
  `{"tear":[{"x":3,"y":4},{"x":3,"y":3},{"x":3,"y":2},{"x":2,"y":2},{"x":2,"y":1},{"x":2,"y":0}]},`,
  `{"tear":[{"x":0,"y":3},{"x":1,"y":3},{"x":2,"y":3},{"x":2,"y":2}]},`,
  `{"tear":[{"x":3,"y":2},{"x":4,"y":2},{"x":4,"y":1},{"x":4,"y":0}]},`,
  `{"sell":[0,{"column":2,"row":2},"FIRE"]},{"sell":[1,{"column":2,"row":0},"COLD"]},`,
  `{"sell":[2,{"column":0,"row":0},"SLEIGH"]},{"sell":[3,{"column":4,"row":0},"MITTEN"]}],`,
  `"marks":[{"customer":0,"stamp":{"column":0,"row":0}}],`,
  `"clues":[0],"tears_shown":3,"sheets_spoiled":0}}]}`,
]

test "a game that the first release saved still fits its sheet" {
  tab = open_tab("/")
  tab.store(:local, "sheets", saved_noon.join(""))
  tab.reload()
  tab.click("Noon")
  expect sold_letters(tab) == "FIRECOLDSLEIGHMITTEN"
  expect receipt(tab) == ["1 sheet", "4 hints", "4 of 4 words on theme"]
}

test "each sheet keeps its own tears" {
  tab = open_tab("/")
  tear_round_jam(tab)
  tab.click("Noon")
  expect tab.is_disabled("Fresh sheet")
  tear(tab, [(2, 0), (2, 4)])
  tab.reload()
  expect tab.texts(css(".tag")) == ["Sell JAM"]
  tab.click("Noon")
  expect tab.is_enabled("Fresh sheet")
}

test "no control but the fresh sheet's puts stamps back together, in this tab or another" {
  set_time_limit(2m)
  (tab, other) = (open_tab("/"), open_tab("/"))
  tear_round_jam(tab)
  tab.click(css(".sell"))
  tear_round_lemon(other)

  // A sheet's red line shows in both tabs, so each asks for one on a sheet of its own.
  for (page, shift) in [(tab, "Noon"), (other, "Evening")] {
    for key in ["down", "p", "escape"] { page.press_in(css("#board"), key) }
    for label in [
      shift,
      "Show a tear",
      "Morning",
      "Day before",
      "Day after",
      "Album",
      "Close",
      "Fresh sheet",
      "Cancel",
    ] {
      page.click(label)
    }

    page.reload()
    expect page.texts(css(".tag")) == ["Sell LEMON", "Sell PEAR"]
      and page.count(css(".stamp.sold")) == 3
  }
}

test "a fresh sheet leaves the other sheets and the album as they are" {
  tab = open_tab("/")
  clear_morning(tab)
  tab.click("Noon")
  tear(tab, [(0, 1), (1, 1), (1, 0)])
  tab.click("Fresh sheet")
  expect tab.is_disabled("Fresh sheet") and tab.count(css("[role=tab] svg")) == 1
  tab.click("Morning")
  expect tab.is_visible("3 of 3 served")
}

test "a sheet can still be played if storage is full, or holds nonsense" {
  tab = open_tab("/")
  illegal = `{"sheets":[{"name":"2027-03-01 morning","progress":{"moves":[{"tear":[]}]}}]}`
  if each(true, false) {
    tab.set_storage_full(true)
  } else {
    tab.store(:local, "sheets", each("[[", illegal))
  }

  tear_round_jam(tab)
  tab.click(css(".sell"))
  expect tab.is_visible("1 of 3 served")
}

test "the largest sheet fits a small phone, and stays still while a tear is traced" {
  tab = open_tab("/")
  tab.resize(each(320, 390), 700)
  tab.click("Evening")
  before = tab.bounding_box(css("#board"))
  drag(tab, [(1, 0), (1, 1), (2, 1), (2, 2)])
  expect tab.bounding_box(css("#board")) == before
  expect not tab.overflows_horizontally(css("html"))
}

test "clicking about at random never breaks the page" {
  set_time_limit(2m)
  tab = open_tab("/")
  tear_round_jam(tab)
  tab.run_random_steps(80)
}

test "the README's worked sheet clears just as it's shown" with Clock = clock_on("2027-01-09") {
  set_time_limit(2m)
  tab = open_tab("/")
  for _ in 0..2 { tab.click("Day before") }
  expect tab.has_text(css("#issue"), "Down on the Farm") and sheet_letters(tab) == "EEEHEOGPWATS"
  expect remarks(tab) == [3, 4, 5].map(length => "A word of {length} letters, please.")
  tear(tab, [(1, 0), (1, 3)])
  expect tab.texts(css(".tag")) == ["Sell EWE"]
  tear(tab, [(1, 1), (3, 1), (3, 3)])
  for word in ["EWE", "GOAT", "SHEEP"] { tab.click(css(".tag", text: "Sell {word}")) }
  expect tab.is_visible("Everyone is served!") and receipt(tab)[..2] == ["1 sheet", "0 hints"]
}
