import ./helpers { cell, drawn, orchard, path }

fn torn_orchard() -> Counter {
  var counter = Counter(orchard())
  counter.tear(path(2, 0, "DDLL"))
  counter.tear(path(2, 2, "RUR"))
  counter
}

test "a sheet is cleared once everyone has been served" {
  var counter = torn_orchard()
  shapes = counter.pieces.map(piece => drawn(piece, 4, 3))
  expect shapes == ["##.. ##.. ....", "..## ..#. ....", ".... ...# ####"]
  counter.sell(1, cell(0, 0), "PEAR")
  counter.sell(0, cell(2, 1), "FIG")
  expect counter.waiting() == [2] and counter.stamps_left() == 5 and not counter.is_cleared()
  counter.sell(2, cell(3, 2), "LEMON")
  expect counter.is_cleared() and counter.sale_to(0)?.word == "FIG"
}

test "any listed word of the right length is accepted" {
  var counter = torn_orchard()
  counter.sell(1, cell(1, 1), each("PARE", "PEAR", "REAP"))
  expect counter.waiting() == [0, 2]
}

test "a sale that doesn't fill an order is refused" {
  var counter = torn_orchard()
  expect counter.sell(0, cell(0, 0), "PEAR") fails Refusal.wrong_length
  expect counter.sell(0, cell(0, 0), "PEA") fails Refusal.not_a_word
  expect counter.sell(1, cell(0, 0), "PERA") fails Refusal.not_a_word
  expect counter.sell(1, cell(0, 0), "PLUM") fails Refusal.not_a_word
  expect counter.sell(3, cell(0, 0), "PEAR") fails Refusal.not_waiting
  counter.sell(1, cell(0, 0), "PEAR")
  expect counter.sell(1, cell(0, 0), "PEAR") fails Refusal.no_such_piece
  expect counter.sell(1, cell(2, 0), "FIG") fails Refusal.not_waiting
}

test "a tear can't follow an old one, run on into another piece, or touch a sold one" {
  var counter = torn_orchard()
  expect counter.tear(path(2, 0, "DD")) fails Fault.off_perforations
  expect counter.tear(path(1, 0, "DDD")) fails Fault.past_edge
  counter.sell(1, cell(0, 0), "PEAR")
  expect counter.tear(path(1, 0, "DD")) fails Fault.off_perforations
}

test "serving everyone isn't enough if stamps are left over" {
  moves: List<Move> = [:tear(path(2, 0, "DDLL")), :sell(0, cell(0, 0), "PEAR")]
  counter = replay(Sheet { ..orchard(), orders: [4] }, moves) else panic("the moves are legal")
  expect counter.waiting().is_empty() and not counter.is_cleared()
}

expect replay(orchard(), [:tear(path(2, 0, "D"))]) is none
expect replay(orchard(), [:sell(1, cell(0, 0), "PEAR")]) is none
