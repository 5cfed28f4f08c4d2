import ./helpers { orchard, path }

test "an illegal move isn't kept, and saved moves that don't fit are dropped" {
  var progress = Progress { moves: [:tear(path(1, 1, "D"))] }
  expect counter_after(progress.moves, orchard()).pieces.size == 1
  expect progress.play(:tear(path(2, 0, "DDD")), orchard())
  expect not progress.play(:tear(path(2, 0, "DDD")), orchard())
  expect progress.moves == [:tear(path(2, 0, "DDD"))]
}

test "a full drawer forgets the sheet that was played longest ago" {
  var drawer = Drawer {}
  for number in 0..60 { drawer.open("{number}").tears_shown = 1 }
  drawer.open("0").tears_shown += 1
  drawer.open("60").tears_shown = 1
  expect ["0", "1", "2", "60"].map(name => drawer.find(name).tears_shown) == [2, 0, 1, 1]
}
