import time { Date }
import ./changes { Change }
import ./counter { Counter, Sale }
import ./grid { Cell, Corner, Direction }
import ./layout { Point }
import ./piece { Piece }
import ./puzzle { Puzzle, Shift }
import ./sheet { Sheet }
import ./way { Part, Way }

// A path from a corner, with a letter for each step: U, R, D or L.
pub fn path(x: Int, y: Int, steps: Str) -> List<Corner> {
  var tip = Corner { x, y }
  var corners: List<Corner> = [tip]
  for letter in steps.bytes {
    direction: Direction = match letter {
      'U' => :up
      'R' => :right
      'D' => :down
      else => :left
    }

    tip = tip.step(direction) else panic("the path left the grid")
    corners.push(tip)
  }

  corners
}

// A piece's rows from the sheet's top left, with a # for each stamp, as in "##. #..".
pub fn drawn(piece: Piece, columns: Int, rows: Int) -> Text {
  List
    .filled_by(rows, row => {
      marks = List.filled_by(columns, column => {
        Text(if piece.has(Cell { column, row }) { "#" } else { "." })
      })

      marks.join("")
    })
    .join(" ")
}

// P E F I    This can be torn into PEAR, FIG and LEMON, or into REAP and so on.
// A R G L
// N O M E
pub fn orchard() -> Sheet {
  Sheet { columns: 4, rows: 3, letters: "PEFIARGLNOME".bytes, orders: [3, 4, 5], max_turns: 2 }
}

pub fn cell(column: Int, row: Int) -> Cell { Cell { column, row } }

// A point on an untorn sheet, in stamps from its top left.
pub fn point(x: F64, y: F64) -> Point { Point { x: 44.0 + 100.0 * x, y: 44.0 + 120.0 * y } }

// Four points that are just inside the gold dot at this place.
pub fn rim_of(dot: Point) -> List<Point> {
  [(-5.0, -5.0), (5.0, -5.0), (5.0, 5.0), (-5.0, 5.0)].map(((x, y)) => dot + Point { x, y })
}

pub fn puzzle_on(date: Str, shift: Shift) -> Puzzle {
  Puzzle.daily(Date.parse(date) else panic("that isn't a date"), shift)
}

// What pressing "Show a tear" comes to on the orchard.
pub fn tear_hint(counter: Counter) -> Change {
  way = way_through_orchard(counter) else return :check(counter, true)
  :show_tear(way, orchard_answers())
}

pub fn orchard_answers() -> List<Sale> {
  way = way_through_orchard(Counter(orchard())) else panic("it can be cleared")
  way.end.sales
}

pub fn way_through_orchard(counter: Counter) -> Way? {
  parts = [
    Part { customer: 0, cells: [cell(2, 0), cell(3, 0), cell(2, 1)] },
    Part { customer: 1, cells: [cell(0, 0), cell(1, 0), cell(0, 1), cell(1, 1)] },
    Part { customer: 2, cells: [cell(3, 1), cell(3, 2), cell(2, 2), cell(1, 2), cell(0, 2)] },
  ]
  Way.through(parts.filter(part => counter.is_waiting(part.customer)), counter, :orchard)
}
