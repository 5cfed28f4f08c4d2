// The button that tears off a penciled word.
import test_tabs { BrowserTab, css, open_tab, role }
import ./counter { Counter }
import ./helpers { path, puzzle_on }
import ./grid { Corner }
import ./player {
  advice, check_work, clear_morning, letters, mark_for, miss_the_save_of, open_sheet, receipt,
  remarks, saved, tear, tear_round_jam,
}
import ./progress { counter_after }
import ./puzzle { Shift }

with test_tabs

const jam = [(1, 2), (2, 2), (3, 2)]
const ale = [(0, 0), (0, 1), (0, 2)]
const lemon = [(0, 0), (1, 0), (2, 0), (3, 0), (3, 1)]
const sleigh = [(0, 0), (0, 1), (0, 2), (1, 0), (1, 1), (1, 2)]
const lily = [(3, 0), (4, 0), (5, 0), (3, 1)]

fn expect_torn_by(tab: BrowserTab, shift: Shift, tears: [List<Corner>]) {
  sheet = puzzle_on("2027-03-01", shift).sheet
  var by_hand = Counter(sheet)
  for corners in tears { by_hand.tear(corners) }

  expect counter_after(saved(tab, shift).moves, sheet) == by_hand
}

fn buttons(tab: BrowserTab) -> List<Text> { tab.texts(css(".tear-off")) }

test "the button comes with a full order, tears it off, and leaves the marks and the sale" {
  set_time_limit(2m)
  tab = open_sheet(:morning)
  mark_for(tab, 0, jam[..2])
  expect buttons(tab) == [] and tab.count(css(".out-of-reach")) == 0
  mark_for(tab, 0, jam[2..])
  tab.click("Tear off JAM")
  expect_torn_by(tab, :morning, [path(1, 3, "URRR")])
  expect letters(tab, "seat-0") == "JMA" and tab.is_visible("0 of 3 served")
  expect tab.texts(css(".seat-0 .sell")) == ["Sell JAM"]
  expect buttons(tab) == [] and tab.count(css(".out-of-reach")) == 0
  expect advice(tab) == "A piece spells JAM. Tap it to sell it."

  mark_for(tab, 2, lemon)
  tab.click("Tear off LEMON")
  expect tab.texts(css(".tag")).sorted() == ["Sell JAM", "Sell LEMON", "Sell PEAR"]
  for seat in 0..3 { tab.click(css(".seat-{seat} .sell")) }

  by_hand = open_tab("/", browser: "other")
  clear_morning(by_hand)
  expect receipt(tab) == ["1 sheet", "0 hints", "3 of 3 words on theme"]
  expect receipt(tab) == receipt(by_hand)
}

test "the button tears off a clue's marks, keeps the clue on show, and is no hint itself" {
  set_time_limit(2m)
  tab = open_sheet(:morning)
  for _ in 0..3 { tab.click(css(".seat-2 .clue button")) }
  tab.click("Tear off LEMON")
  expect_torn_by(tab, :morning, [path(0, 1, "RRRDR")])
  expect tab.texts(css(".seat-2 .wish")) == ["LEMON"] and letters(tab, "seat-2") == "LENMO"
  expect tab.texts(css(".seat-2 button")) == ["Sell LEMON"]
  tear(tab, [(1, 3), (1, 2), (3, 2)])
  for seat in 0..3 { tab.click(css(".seat-{seat} .sell")) }
  expect receipt(tab)[..2] == ["1 sheet", "3 hints"]
}

test "the button spoils a sheet without a word, and is there again on a fresh one" {
  set_time_limit(2m)
  tab = open_sheet(:morning)
  mark_for(tab, 0, ale)
  tab.click("Tear off ALE")
  expect advice(tab) == "A piece spells ALE. Tap it to sell it."
  expect tab.count(css("dialog[open]")) == 0 and saved(tab, :morning).hint_count() == 0
  expect check_work(tab) == "Tear 1 spoiled this sheet."
  expect saved(tab, :morning).moves == [:tear(path(1, 0, "DDD"))]
  by_hand = open_tab("/", browser: "other")
  tear(by_hand, [(1, 0), (1, 3)])
  _ = check_work(by_hand)
  route = tab.attribute(css(".spoiler .line"), "points")
  expect route is not none and route == by_hand.attribute(css(".spoiler .line"), "points")
  tab.click("Fresh sheet")
  expect buttons(tab) == ["Tear off ALE"]
}

test "an offer to sell another piece doesn't hide the button" {
  set_time_limit(2m)
  tab = open_sheet(:morning)
  tear_round_jam(tab)
  mark_for(tab, 0, ale)
  expect tab.texts(css(".seat-0 .sell")) == ["Sell JAM"]
  tab.click(css(".seat-0 .tear-off", text: "Tear off ALE"))
  expect tab.texts(css(".tag")).sorted() == ["Sell ALE", "Sell JAM"]
  expect letters(tab, "useless") == "ENMRPO"
}

test "the button's tear outlasts a reload" {
  set_time_limit(2m)
  tab = open_sheet(:noon)
  mark_for(tab, 1, [(2, 0), (3, 0), (2, 1), (3, 1)])
  tab.click("Tear off COLD")
  tab.reload()
  tab.click("Noon")
  expect_torn_by(tab, :noon, [path(2, 0, "DDRRUU")])
  expect tab.texts(css(".seat-1 .sell")) == ["Sell COLD"]
}

test "six letters fit a phone's card, and there's no button for a parted word or no word" {
  set_time_limit(2m)
  tab = open_sheet(:noon)
  tab.resize(each(320, 390), 800)
  mark_for(tab, 2, sleigh)
  card = tab.bounding_box(css(".customer.seat-2"))
  button = tab.bounding_box(role(:button, "Tear off SLEIGH"))
  last_space = tab.bounding_box(css(".seat-2 .space:last-child"))
  expect last_space.x + last_space.width <= button.x
  expect button.x + button.width <= card.x + card.width
  expect card.y <= button.y and button.y + button.height <= card.y + card.height
  expect not tab.overflows_horizontally(css(".tear-off"))
  expect not tab.overflows_horizontally(css("html"))

  tear(tab, [(0, 2), (5, 2)])
  mark_for(tab, 1, [(4, 0), (4, 1), (4, 2), (3, 2)])
  expect remarks(tab)[1..3] == ["That's no word I know.", "SLEIGH, but not in one piece."]
  expect buttons(tab) == [] and tab.count(css(".out-of-reach")) == 0
}

test "the button works by keyboard, and leaves the focus on the card, where Enter sells nothing" {
  set_time_limit(2m)
  tab = open_sheet(:evening)
  mark_for(tab, 1, lily)
  tab.focus(css("#board"))
  for _ in 0..20 {
    if not tab.is_focused("Tear off LILY") { tab.press("tab") }
  }

  for _ in 0..2 { tab.press("enter") }
  expect_torn_by(tab, :evening, [path(3, 0, "DDRURR")])
  expect tab.is_focused(css(".customer.seat-1"))
  tab.press("tab")
  expect tab.is_focused(css(".seat-1 .sell"))
}

test "a word that one tear can't free has no button, until another tear has made room" {
  set_time_limit(2m)
  tab = open_sheet(:morning)
  mark_for(tab, 1, [(0, 1), (1, 1), (2, 1), (0, 2)])
  expect remarks(tab)[1] == "PEAR would do!" and advice(tab) == "Dr. Okafor: “PEAR would do!”"
  expect buttons(tab) == [] and tab.has_text(css(".customer.seat-1"), "Takes more than one tear")
  tear_round_jam(tab)
  expect tab.count(css(".out-of-reach")) == 0
  tab.click("Tear off PEAR")
  expect_torn_by(tab, :morning, [path(1, 3, "URRR"), path(0, 1, "RRRD")])
}

test "a press drops a half-traced tear, and the offer that it makes isn't under the finger" {
  set_time_limit(2m)
  tab = open_sheet(:morning)
  mark_for(tab, 0, jam)
  tear(tab, [(1, 0), (1, 1)])
  expect tab.count(css(".trace")) == 1
  button = tab.bounding_box(css(".tear-off"))
  tab.click("Tear off JAM")
  offer = tab.bounding_box(css(".sell"))
  expect offer.x + offer.width < button.x and tab.count(css(".trace")) == 0
}

test "the sheet stays still when the button comes, even beside the longest queue" {
  set_time_limit(2m)
  tab = open_sheet(:evening)
  tab.resize(1280, 700)
  before = tab.bounding_box(css("#board"))
  mark_for(tab, 1, lily)
  expect buttons(tab) == ["Tear off LILY"] and tab.bounding_box(css("#board")) == before
}

test "a tab that has missed another's play tears off the marked stamps or nothing" {
  set_time_limit(2m)
  (tab, other) = (open_tab("/"), open_tab("/", browser: "other"))
  for page in [tab, other] { mark_for(page, 0, ale) }
  missed = each("rubbed out", "parted", "beside")
  match missed {
    "rubbed out" => mark_for(other, 0, ale[..1])
    "parted" => tear(other, [(0, 2), (4, 2)])
    else => tear_round_jam(other)
  }

  miss_the_save_of(tab, other)
  tab.click("Tear off ALE")
  expect buttons(tab) == []
  if missed == "beside" {
    expect_torn_by(tab, :morning, [path(1, 3, "URRR"), path(1, 0, "DD")])
  } else {
    expect saved(tab, :morning) == saved(other, :morning)
  }
}

test "a double click sells nothing, even where a second offer takes the button's place" {
  set_time_limit(2m)
  tab = open_sheet(:morning)
  tab.resize(320, 900)
  tear_round_jam(tab)
  mark_for(tab, 0, ale)
  button = tab.bounding_box(css(".tear-off"))
  tab.double_click("Tear off ALE")
  offer = tab.bounding_boxes(css(".sell"))[1]
  expect offer.x < button.x + button.width / 2.0 < offer.x + offer.width
  expect tab.is_visible("0 of 3 served")
}
