import ./helpers { cell, orchard, path }

test "an illegal move isn't kept, and saved moves that don't fit are dropped" {
  var progress = Progress { moves: [:tear(path(1, 1, "D"))] }
  expect counter_after(progress.moves, orchard()).pieces.size == 1
  expect progress.play(:tear(path(2, 0, "DDD")), orchard())
  expect not progress.play(:tear(path(2, 0, "DDD")), orchard())
  expect progress.moves == [:tear(path(2, 0, "DDD"))]
}
