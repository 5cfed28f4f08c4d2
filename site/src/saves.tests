import test_tabs { css, open_tab }
import ./player { tear_off_jam }

with test_tabs

test "a sale outlasts catching up on the 20 days before" {
  set_time_limit(3m)
  tab = open_tab("/")
  tear_off_jam(tab)
  tab.click(css(".sell"))
  for _ in 0..20 {
    tab.click("Day before")
    for shift in ["Morning", "Noon", "Evening"] {
      tab.click(shift)
      tab.click("Show a tear")
    }
  }

  tab.reload()
  expect tab.is_visible("Mar 1, 2027") and tab.is_visible("1 of 3 served")
  expect tab.texts(css(".customer .letter")).join("") == "JAM"
}
