import ./helpers { cell, orchard, path }

test "an illegal move isn't kept, and saved moves that don't fit are dropped" {
  var progress = Progress { moves: [:tear(path(1, 1, "D"))] }
  expect counter_after(progress.moves, orchard()).pieces.size == 1
  expect progress.play(:tear(path(2, 0, "DDD")), orchard())
  expect not progress.play(:tear(path(2, 0, "DDD")), orchard())
  expect progress.moves == [:tear(path(2, 0, "DDD"))]
}

const pear = [cell(0, 0), cell(1, 0), cell(0, 1), cell(1, 1)]

fn pear_in_pencil() -> Progress {
  Progress {
    marks: pear.map(stamp => Mark { customer: 1, stamp }),
    clues_paid_for: [1],
    checks_paid_for: 1,
  }
}

test "tearing off marked stamps is saved just as the same tear by hand is" {
  var pressed = Progress { ..pear_in_pencil(), known: :can_be_cleared }
  var traced = copy pressed
  expect pressed.apply(:tear_off(1, pear), orchard())
  expect traced.apply(:play(:tear(path(2, 0, "DDLL"))), orchard())
  expect pressed == traced and pressed.known == :nothing
  expect not pressed.apply(:tear_off(1, pear), orchard()) and pressed == traced
}

test "nothing is torn off unless it's just what's marked for that customer" {
  var progress = pear_in_pencil()
  expect not progress.apply(:tear_off(0, pear), orchard())
  expect not progress.apply(:tear_off(1, pear[..2]), orchard())
  expect progress == pear_in_pencil()
  expect progress.apply(:rub_out(cell(1, 1)), orchard())
  expect not progress.apply(:tear_off(1, pear), orchard()) and progress.moves.is_empty()
}

// Players' saves have these names in this order, whatever the code calls them.
test "a save that has every field is written back just as it was" {
  text = [
    `{"moves":[{"tear":[{"x":1,"y":0}]}],"marks":[{"customer":1,"stamp":{"column":2,"row":0}}],`,
    `"clues":[1],"tears_shown":2,"sheets_spoiled":3,"checks":4,"known":"spoiled",`,
    `"wishes":[{"word":"JAM","stamps":7,"told":"letter"}],"sales_at_last_hint":5,`,
    `"shown_tear":{"path":[{"x":2,"y":0}],"plan":[{"customer":0,"stamps":7}],"is_drawn":true}}`,
  ].join("")
  expect json.encode(json.decode<Progress>(text)) == text
}
