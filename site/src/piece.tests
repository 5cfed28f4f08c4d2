import ./helpers { drawn, path }

fn halves(piece: Piece, corners: [Corner]) -> List<Text> {
  (first, second) = piece.tear(corners, 2)
  [drawn(first, 4, 3), drawn(second, 4, 3)]
}

test "a tear may be straight, or bend like an L, a Z or a U" {
  sheet = Piece.whole(4, 3)
  expect halves(sheet, path(1, 0, "DDD")) == ["#... #... #...", ".### .### .###"]
  expect halves(sheet, path(0, 2, "RRUU")) == ["##.. ##.. ....", "..## ..## ####"]
  expect halves(sheet, path(1, 0, "DRRDD")) == ["#... ###. ###.", ".### ...# ...#"]
  expect halves(sheet, path(1, 0, "DDRUU")) == ["#.## #.## ####", ".#.. .#.. ...."]
}

test "a path that breaks a rule is refused, with the reason" {
  sheet = Piece.whole(4, 3)
  expect sheet.tear(path(1, 1, "DD"), 2) fails Fault.not_from_edge
  expect sheet.tear(path(0, 0, "RRRR"), 2) fails Fault.off_perforations
  expect sheet.tear([Corner { x: 1, y: 0 }, Corner { x: 1, y: 3 }], 2) fails Fault.off_perforations
  expect sheet.tear(path(1, 0, "DDDR"), 2) fails Fault.past_edge
  expect sheet.tear(path(1, 0, "DDRULL"), 9) fails Fault.crosses_itself
  expect sheet.tear(path(1, 0, "DU"), 2) fails Fault.crosses_itself
  expect sheet.tear(path(1, 0, "DRDRR"), 2) fails Fault.too_many_turns
  expect sheet.tear(path(1, 0, "DD"), 2) fails Fault.unfinished
  expect sheet.tear(path(1, 0, ""), 2) fails Fault.unfinished
  expect sheet.tear([], 2) fails Fault.unfinished
}

test "the inside of a torn corner is an edge, where a tear can start and has to stop" {
  (_, bent) = Piece.whole(4, 3).tear(path(0, 2, "RRUU"), 2)
  expect halves(bent, path(2, 2, "D")) == ["..## ..## ..##", ".... .... ##.."]
  expect bent.tear(path(4, 2, "LLD"), 2) fails Fault.past_edge
  expect bent.tear(path(1, 0, "DD"), 2) fails Fault.off_perforations
}

test "the tears of a small sheet are those that can be counted by hand" {
  // Two by two has two straight tears and four round a corner. Each is listed from both ends.
  expect Piece.whole(2, 2).tears(0).size == 2 * 2
  expect Piece.whole(2, 2).tears(1).size == 2 * 6
  expect Piece.whole(3, 2).tears(2).size == 2 * 15
  expect Piece.whole(1, 1).tears(2).is_empty()
}

// This tries every tear of every piece that can come from the sheet, so it would also notice if
// `tears` left many out.
test "a legal tear always leaves two pieces, with all of its length between them" {
  var waiting: List<Piece> = [Piece.whole(4, 3)], seen = Set<Text>()
  while waiting.pop() is some(piece) {
    for corners in piece.tears(3) {
      (first, second) = piece.tear(corners, 3)
      expect first.cells.sum(a => second.cells.count(b => a.touches(b))) == corners.size - 1
      for half in [first, second] {
        shape = drawn(half, 4, 3)
        if seen.has(shape) { continue }
        seen.add(shape)
        waiting.push(half)
      }
    }
  }

  expect seen.size > 900
}

test "the largest sheet can be torn down to single stamps in any way" (choices: [u16; 6]) {
  var piece = Piece.whole(6, 5)
  for choice in choices {
    tears = piece.tears(3)
    if piece.size() == 1 { return }
    (first, second) = piece.tear(tears[choice % tears.size], 3)
    piece = if first.size() > second.size() { first } else { second }
  }
}
