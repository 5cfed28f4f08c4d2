import test_tabs { css, open_tab, wait }
import ./player { advice, letters, point_at, remarks, take_fresh_sheet, tap_stamps, tear_round_jam }

with test_tabs

test "marked stamps fill a customer's spaces, and the customer says whether they'd do" {
  tab = open_tab("/")
  tab.click(each(Text("Pencil for Dr. Okafor, 4 letters"), css(".seat-1 .cover")))
  tap_stamps(tab, [(2, 1), (1, 1), (0, 1), (0, 0)])
  expect tab.texts(css(".seat-1 .penciled")) == ["P", "R", "A", "L"]
  expect remarks(tab)[1] == "That's no word I know."
  tap_stamps(tab, [(0, 0), (0, 2)])
  expect remarks(tab)[1] == "PEAR would do!" and letters(tab, "seat-1") == "ARPE"
  expect advice(tab) == "Dr. Okafor: “PEAR would do!”"
  tap_stamps(tab, [(0, 1), (3, 2)])
  expect remarks(tab)[1] == "PEAR, but not in one piece."
  expect tab.is_disabled("Fresh sheet")
}

test "a stroke marks stamps until the order is full, and a stroke from a mark rubs them out" {
  tab = open_tab("/")
  for expected in ["LEN", ""] {
    point_at(tab, 0.5, 0.5)
    tab.pointer_down()
    for x in [0.6, 1.5, 2.5, 3.5] { point_at(tab, x, 0.5) }
    tab.pointer_up()
    expect letters(tab, "marked") == expected
    expect advice(tab).starts_with("That order is full.") == (expected == "LEN")
    wait(4s)
  }
}

test "marks outlast a reload and a fresh sheet, and a served customer's pencil is put away" {
  tab = open_tab("/")
  tap_stamps(tab, [(1, 2), (2, 2), (3, 2)])
  tear_round_jam(tab)
  tab.click(css(".sell"))
  expect tab.is_disabled("Pencil for Mrs. Pemberly, 3 letters")
  tap_stamps(tab, [(0, 0), (2, 2)])
  expect tab.texts(css(".penciled")) == ["L"] and letters(tab, "seat-1") == "L"
  tab.reload()
  take_fresh_sheet(tab)
  expect letters(tab, "seat-0") == "JMA" and letters(tab, "seat-1") == "L"
}
