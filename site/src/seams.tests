import random { Rng }
import ./grid { Cell }
import ./piece { Piece }
import ./sheet { Sheet }

// The parts are drawn in rows, with a digit for each, as in "001 011".
fn can_tear_drawing(drawing: Str, max_turns: Int) -> Bool {
  rows = drawing.words().list()
  sheet = Sheet {
    columns: rows[0].size,
    rows: rows.size,
    letters: rows.join("").bytes,
    orders: [],
    max_turns,
  }

  parts = Set.of(sheet.letters).keys().map(digit => {
    stamp_set.of(sheet.whole().cells.filter(it => sheet.letter_at(it) == digit), sheet)
  })

  can_be_torn(Counter(sheet), parts)
}

test can_tear_drawing {
  "00 00", 0       => true
  "001 011", 1     => false
  "001 011", 2     => true
  "000 010 010", 2 => true
  "000 010 000", 4 => false
  // A pinwheel has no straight tear.
  "001 341 322", 0 => false
  "001 341 322", 1 => true
}

// Tries every legal tear that cuts no part, in every order.
fn tears_by_the_rules(piece: Piece, parts: [List<Cell>], max_turns: Int) -> Bool {
  if parts.count(part => piece.has(part[0])) == 1 { return true }
  piece.tears(max_turns).any(corners => {
    (first, second) = piece.tear(corners, max_turns) catch _ { panic("a listed tear was refused") }
    parts.all(part => not (part.any(it => first.has(it)) and part.any(it => second.has(it))))
      and tears_by_the_rules(first, parts, max_turns)
      and tears_by_the_rules(second, parts, max_turns)
  })
}

// Grows a few connected parts at random, until they fill the piece.
fn scatter(piece: Piece, edit rng: Rng) -> List<List<Cell>> {
  var loose = piece.cells
  rng.shuffle(edit loose)
  var parts = List<List<Cell>>()
  for _ in 0..min(loose.size, 2 + rng.below(4)) { parts.push([loose.remove(0)]) }

  while not loose.is_empty() {
    edit part = parts[rng.below(parts.size)]
    at = loose.find_where(stamp => part.any(it => it.touches(stamp))) else continue
    part.push(loose.remove(at))
  }

  parts
}

test "parts can be torn exactly when the rules find tears for them, in whatever order" {
  set_time_limit(2m)
  max_turns = each(0..=3)
  sheet = Sheet { columns: 5, rows: 4, letters: "A".repeat(20).bytes, orders: [], max_turns }
  var rng = random.new(max_turns), tearable = 0
  for round in 0..100 {
    var counter = Counter(sheet)
    if round % 2 == 1 {
      tears = sheet.whole().tears(max_turns)
      counter.tear(tears[rng.below(tears.size)])
    }

    var parts = List<List<Cell>>()
    for piece in counter.pieces { parts.append(scatter(piece, edit rng)) }

    expected = counter.pieces.all(piece => tears_by_the_rules(piece, parts, max_turns))
    expect can_be_torn(counter, parts.map(part => stamp_set.of(part, sheet))) == expected
    if expected { tearable += 1 }
  }

  expect 0 < tearable < 100
}
