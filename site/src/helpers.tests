import time { Date }
import ./grid { Cell, Corner, Direction }
import ./piece { Piece }
import ./puzzle { Puzzle, Shift }
import ./sheet { Sheet }

// A path from a corner, with a letter for each step: U, R, D or L.
pub fn path(x: Int, y: Int, steps: Str) -> List<Corner> {
  var tip = Corner { x, y }
  var corners: List<Corner> = [tip]
  for letter in steps.bytes {
    direction: Direction = match letter {
      'U' => :up
      'R' => :right
      'D' => :down
      else => :left
    }

    tip = tip.step(direction) else panic("the path left the grid")
    corners.push(tip)
  }

  corners
}

// A piece's rows from the sheet's top left, with a # for each stamp, as in "##. #..".
pub fn drawn(piece: Piece, columns: Int, rows: Int) -> Text {
  List
    .filled_by(rows, row => {
      marks = List.filled_by(columns, column => {
        Text(if piece.has(Cell { column, row }) { "#" } else { "." })
      })

      marks.join("")
    })
    .join(" ")
}

// P E F I    This can be torn into PEAR, FIG and LEMON, or into REAP and so on.
// A R G L
// N O M E
pub fn orchard() -> Sheet {
  Sheet { columns: 4, rows: 3, letters: "PEFIARGLNOME".bytes, orders: [3, 4, 5], max_turns: 2 }
}

pub fn cell(column: Int, row: Int) -> Cell { Cell { column, row } }

pub fn puzzle_on(date: Str, shift: Shift) -> Puzzle {
  Puzzle.daily(Date.parse(date) else panic("that isn't a date"), shift)
}
