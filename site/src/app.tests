import test_tabs { css, open_tab }
import ./player { drag, tear, tear_off_jam }

with test_tabs

// A test's clock starts on March 1, 2027.
test "the page opens on today's first sheet, and has a tab for each of the others" {
  tab = open_tab("/")
  expect tab.is_visible("Mar 1, 2027")
  expect tab.texts(css("#board .letter")).join("") == "LENMARPOEJMA"
  tab.click("Noon")
  expect tab.count(css("#board .letter")) == 20
  tab.click("Evening")
  expect tab.count(css("#board .letter")) == 30
}

test "each sheet keeps its own tears" {
  tab = open_tab("/")
  tear_off_jam(tab)
  tab.click("Noon")
  expect tab.is_disabled("Fresh sheet")
  tear(tab, [(2, 0), (2, 4)])
  tab.reload()
  expect tab.texts(css(".tag")) == ["Sell JAM"]
  tab.click("Noon")
  expect tab.is_enabled("Fresh sheet")
}

test "a sheet can still be played if storage is full, or holds nonsense" {
  tab = open_tab("/")
  illegal = `{"sheets":[{"name":"2027-03-01 morning","progress":{"moves":[{"tear":[]}]}}]}`
  if each(true, false) {
    tab.set_storage_full(true)
  } else {
    tab.store(:local, "sheets", each("[[", illegal))
  }

  tear_off_jam(tab)
  tab.click(css(".sell"))
  expect tab.is_visible("1 of 3 served")
}

test "the largest sheet fits a small phone, and stays still while a tear is traced" {
  tab = open_tab("/")
  tab.resize(each(320, 390), 700)
  tab.click("Evening")
  before = tab.bounding_box(css("#board"))
  drag(tab, [(1, 0), (1, 1), (2, 1), (2, 2)])
  expect tab.bounding_box(css("#board")) == before
  expect not tab.overflows_horizontally(css("html"))
}

test "clicking about at random never breaks the page" {
  set_time_limit(2m)
  tab = open_tab("/")
  tear_off_jam(tab)
  tab.run_random_steps(80)
}
