import test_tabs { BrowserTab, css, open_tab, wait }
import ./player { point_at, tear_round_jam }

with test_tabs

// The stamps are numbered from 1, in reading order.
fn style_of(tab: BrowserTab, stamp: Int) -> Text {
  tab.attribute(css(".stamp:nth-child({stamp})"), "style") else ""
}

fn outline_of(tab: BrowserTab, stamp: Int) -> Text {
  tab.attribute(css(".stamp:nth-child({stamp}) .paper"), "d") else ""
}

test "a torn piece slides away from the rest, and loses paper only along the tear" {
  tab = open_tab("/")
  expect style_of(tab, 10).contains("144px 284px") and outline_of(tab, 10).starts_with("M 4.5 0 ")
  expect tab.count(css(".start")) == 10
  tear_round_jam(tab)

  // R is above the tear. J is below it and to its right, and M is just below it.
  expect style_of(tab, 6).contains("136px 156px") and outline_of(tab, 6).starts_with("M 4.5 0 ")
  expect style_of(tab, 10).contains("152px 292px") and outline_of(tab, 10).starts_with("M 8.5 4 ")
  expect outline_of(tab, 11).starts_with("M 4.5 4 ")
}

test "a gold dot swells under the mouse" {
  tab = open_tab("/")
  point_at(tab, 1.0, 0.0)
  wait(1s)
  [swollen, plain, ..] = tab.bounding_boxes(css(".start")) else panic("there are ten")
  scale = 488.0 / tab.bounding_box(css("#board")).width
  expect [swollen, plain].map(dot => (dot.width * scale).round()) == [22.0, 14.0]
}
