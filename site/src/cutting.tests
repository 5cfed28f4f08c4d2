expect divisions([3, 4, 5], 8) == [([3, 5], [4])]
expect divisions([3, 3, 6], 6) == [([3, 3], [6]), ([6], [3, 3])]
expect divisions([3, 4, 5], 6) == []

test "a cutting has a piece of each size" (seed: u32) {
  var rng = random.new(seed)
  cutting = cut(Piece.whole(4, 3), [3, 4, 5], 2, edit rng) else panic("there's a way")
  expect cutting.tears.size == 2
  expect cutting.pieces.map(piece => Int(piece.size())).sorted() == [3, 4, 5]
}

test "there's no cutting if the turns don't allow one" {
  var rng = random.new(1)
  expect cut(Piece.whole(4, 3), [5, 7], 0, edit rng) is none
}
