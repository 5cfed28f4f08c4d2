import ./helpers { cell, orchard, path }
import ./progress { counter_after }

test "an illegal move isn't kept, and saved moves that don't fit are dropped" {
  var progress = Progress { moves: [:tear(path(1, 1, "D"))] }
  expect counter_after(progress.moves, orchard()).pieces.size == 1
  expect apply(edit progress, :play(:tear(path(2, 0, "DDD"))), orchard())
  expect not apply(edit progress, :play(:tear(path(2, 0, "DDD"))), orchard())
  expect progress.moves == [:tear(path(2, 0, "DDD"))]
}

const pear = [cell(0, 0), cell(1, 0), cell(0, 1), cell(1, 1)]

fn pear_in_pencil() -> Progress {
  Progress {
    marks: pear.map(stamp => Mark { customer: 1, stamp }),
    clues_paid_for: [1],
    checks_paid_for: 1,
  }
}

test "tearing off marked stamps is saved just as the same tear by hand is" {
  var pressed = Progress { ..pear_in_pencil(), known: :can_be_cleared }
  var traced = copy pressed
  expect apply(edit pressed, :tear_off(1, pear), orchard())
  expect apply(edit traced, :play(:tear(path(2, 0, "DDLL"))), orchard())
  expect pressed == traced and pressed.known == :nothing
  expect not apply(edit pressed, :tear_off(1, pear), orchard()) and pressed == traced
}

test "nothing is torn off unless it's just what's marked for that customer" {
  var progress = pear_in_pencil()
  expect not apply(edit progress, :tear_off(0, pear), orchard())
  expect not apply(edit progress, :tear_off(1, pear[..2]), orchard())
  expect progress == pear_in_pencil()
  expect apply(edit progress, :rub_out(cell(1, 1)), orchard())
  expect not apply(edit progress, :tear_off(1, pear), orchard()) and progress.moves.is_empty()
}
