// The album on the page: earning stamps, showing them, and keeping them saved.
import test_tabs { BrowserTab, css, open_tab }
import ./player { clear_by_hints, clear_morning, not_saved, open_muted, tear_round_jam }

with test_tabs

test "clearing a sheet puts its stamp in the album, and only ticks that day's tab" {
  tab = open_tab("/")
  tab.click("Album")
  expect tab.texts(css(".tally")) == ["0 of 24 issues. Clear a sheet to collect its stamp."]
  tab.click("Close")
  clear_morning(tab)
  tab.click("Album")
  expect tab.has_text(css(".tally"), "1 of 24 issues.")
  expect tab.texts(css(".collected > span")) == ["In the Orchard"]
  tab.press("escape")
  expect tab.count(css("[role=tab] svg")) == 1
  tab.click("Day before")
  expect tab.count(css("[role=tab] svg")) == 0
}

test "a sale earns no stamp until it's the last, and an earlier day's is filed under that day" {
  set_time_limit(2m)
  tab = open_tab("/")
  tear_round_jam(tab)
  tab.click(css(".sell"))
  expect tab.stored(:local, "album") is none
  tab.click("Day before")
  tab.click("Noon")
  clear_by_hints(tab)
  expect tab.stored(:local, "album")
    == `{"entries":[{"date":"2027-02-28","shift":"noon","issue":"sea"}]}`
}

test "an issue that's been cleared twice counts once, and shows its copies" {
  tab = open_tab("/")
  entries = ["2027-02-01", "2027-02-09"].map(
    date => "\{\"date\":\"{date}\",\"shift\":\"noon\",\"issue\":\"birds\"}"
  )
  tab.store(:local, "album", "\{\"entries\":[{entries.join(",")}]}")
  tab.click("Album")
  expect tab.has_text(css(".tally"), "1 of 24 issues.")
  expect tab.texts(css(".collected > span")) == ["Birds of the World ×2"]
}

test "a stamp that another tab saves over is put back, beside that tab's own" {
  tab = open_tab("/")
  clear_morning(tab)
  theirs = `{"date":"2027-02-01","shift":"noon","issue":"birds"}`
  tab.store(:local, "album", "\{\"entries\":[{theirs}]}")
  tab.click("Album")
  expect tab.texts(css(".collected > span")) == ["In the Orchard", "Birds of the World"]
}

test "a sheet that was cleared while storage was full still earns its stamp" {
  set_time_limit(2m)
  tab = open_tab("/")
  tab.set_storage_full(true)
  clear_morning(tab)
  tab.set_storage_full(false)

  // This saves all that's unsaved, with the cleared sheet among it.
  tab.click("Noon")
  tab.click("Show a tear")
  tab.reload()
  expect tab.count(css("[role=tab] svg")) == 1
  expect tab.stored(:local, "album")
    == `{"entries":[{"date":"2027-03-01","shift":"morning","issue":"orchard"}]}`
}

test "one warning stands for the album too, and its stamp is saved once there's room" {
  tab = open_tab("/")
  tab.set_storage_full(true)
  clear_morning(tab)
  expect tab.texts(css("[role=alert]")) == [not_saved]
  tab.set_storage_full(false)
  tab.click("Noon")
  tab.click("Show a tear")
  expect tab.count(css("[role=alert]")) == 0
  expect tab.stored(:local, "album")
    == `{"entries":[{"date":"2027-03-01","shift":"morning","issue":"orchard"}]}`
}

test "a cleared sheet whose stamp was never saved earns it when it's next opened" {
  tab = open_tab("/")
  clear_morning(tab)
  tab.store(:local, "album", none, is_heard: false)
  tab.reload()
  expect tab.count(css("[role=tab] svg")) == 1 and tab.stored(:local, "album") is not none
}

fn issues_collected(tab: BrowserTab) -> Text {
  tab.click("Album")
  tally = tab.texts(css(".tally")).join("")
  tab.click("Close")
  tally.cut('.').0
}

test "one damaged entry takes no other out of the album, and its stamp returns with its sheet" {
  set_time_limit(3m)
  tab = open_muted()
  clear_morning(tab)
  tab.click("Noon")
  clear_by_hints(tab)
  tab.click("Day before")
  clear_by_hints(tab)
  tab.click("Day after")
  tab.store(:local, "album", tab.stored(:local, "album")?.replace("farm", "farQ"), is_heard: false)
  tab.reload()
  expect issues_collected(tab) == "2 of 24 issues"
  clear_by_hints(tab)
  tab.reload()
  expect issues_collected(tab) == "3 of 24 issues"
  tab.click("Day before")
  expect issues_collected(tab) == "4 of 24 issues"
}

test "an album that's cut short starts again without a warning, and each stamp returns with its sheet" {
  set_time_limit(2m)
  tab = open_tab("/")
  clear_morning(tab)
  tab.click("Day before")
  clear_by_hints(tab)
  whole = tab.stored(:local, "album") else panic("no album is saved")
  tab.store(:local, "album", whole[..whole.size - 10], is_heard: false)
  tab.reload()
  expect tab.count(css("[role=alert]")) == 0 and issues_collected(tab) == "1 of 24 issues"
  tab.click("Day before")
  expect issues_collected(tab) == "2 of 24 issues"
}
