// Sets of a sheet's stamps, with a bit for each in reading order. The search for a way compares
// millions of them. No shift's sheet has more than 32 stamps.
import ./grid { Cell }
import ./sheet { Sheet }

pub type StampSet = u32

pub fn of(cells: [Cell], sheet: Sheet) -> StampSet {
  var stamps: StampSet = 0
  for cell in cells { stamps |= u32(1) << (cell.row * sheet.columns + cell.column) }

  stamps
}

pub fn cells_in(stamps: StampSet, sheet: Sheet) -> List<Cell> {
  places_in(stamps).map(at => Cell { column: at % sheet.columns, row: at / sheet.columns })
}

// The stamps' places in reading order.
pub fn places_in(stamps: StampSet) -> List<Int> {
  var places = List<Int>(), rest = stamps
  while rest != 0 {
    places.push(rest.trailing_zeros())
    rest &= rest - 1
  }

  places
}
