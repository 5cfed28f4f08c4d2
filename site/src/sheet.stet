// A sheet of lettered stamps, with the orders that it has to fill.
import ./grid { Cell }
import ./piece { Piece }

pub type Side = Int where 1 <= it <= grid.max_side

// `letters` goes row by row, and `orders` has the length of word that each customer wants.
pub data Sheet { columns: Side, rows: Side, letters: List<u8>, orders: List<Int>, max_turns: Int }
  where letters.size == columns * rows

pub fn Sheet.has(self, cell: Cell) -> Bool { cell.column < @columns and cell.row < @rows }

pub fn Sheet.letter_at(self, cell: Cell) -> u8 { @letters[cell.row * @columns + cell.column] }

// The letter on a stamp. A cell that's past the sheet's last stamp has none, and counts as 0.
pub spec fn Sheet.printed_at(self, cell: Cell) -> u8 {
  @letters.get(cell.row * @columns + cell.column) else 0
}

pub fn Sheet.letters_at(self, cells: [Cell]) -> List<u8> {
  claim result == cells.map(cell => @printed_at(cell))

  cells.map(cell => @letter_at(cell))
}

pub fn Sheet.whole(self) -> Piece { Piece.whole(@columns, @rows) }
