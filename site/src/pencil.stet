// Pencil marks, with which the player sets stamps aside for a customer before tearing anything.
import ./counter { Counter }
import ./grid { Cell, Corner }

pub data Mark { customer: Int, stamp: Cell }

// Marks stay after a sale, out of sight, so that they're there again on a fresh sheet.
pub fn showing(marks: [Mark], counter: Counter) -> List<Mark> {
  marks.filter(
    mark => counter.is_waiting(mark.customer) and counter.pieces.any(piece => piece.has(mark.stamp))
  )
}

// Unlike a sale, a tear puts no mark out of sight.
pub proof fn a_tear_hides_no_mark(marks: [Mark], counter: Counter, path: List<Corner>) {
  claim if counter.after(:tear(path)) is some(torn) {
    every mark in showing(marks, counter) { showing(marks, torn).has(mark) }
  }

  if counter.after(:tear(path)) is some(torn) {
    prove every cell: Cell {
      torn.pieces.sum(piece => piece.cells.count_of(cell))
        == counter.pieces.sum(piece => piece.cells.count_of(cell))
    }

    prove every mark in showing(marks, counter) {
      counter.pieces.sum(piece => piece.cells.count_of(mark.stamp)) > 0
        and torn.pieces.any(piece => piece.has(mark.stamp))
    }
  }
}

// Whether the same marks are in sight, in whatever order they were made.
pub fn look_alike(these: [Mark], those: [Mark], counter: Counter) -> Bool {
  showing(these, counter).all(mark => those.has(mark))
    and showing(those, counter).all(mark => these.has(mark))
}

pub fn stamps_for(marks: [Mark], customer: Int) -> List<Cell> {
  marks.filter(mark => mark.customer == customer).map(mark => mark.stamp)
}

pub fn customer_of(marks: [Mark], stamp: Cell) -> Int? {
  marks.first_where(mark => mark.stamp == stamp)?.customer
}

pub fn rub_out(edit marks: List<Mark>, stamp: Cell) { marks.retain(mark => mark.stamp != stamp) }

// Rubs out what a clue marked for a customer, unless the player has built on it with marks of their
// own.
pub fn withdraw(edit marks: List<Mark>, customer: Int, clue: [Cell]) {
  if stamps_for(marks, customer).all(stamp => clue.has(stamp)) {
    marks.retain(mark => mark.customer != customer)
  }
}

// Returns false, and changes nothing, if the customer has as many stamps as they want.
pub fn add(edit marks: List<Mark>, added: Mark, counter: Counter) -> Bool {
  in_sight = showing(marks, counter)
  if stamps_for(in_sight, added.customer).size >= counter.sheet.orders[added.customer] {
    return false
  }

  marks.retain(mark => mark.customer != added.customer or in_sight.has(mark))
  rub_out(edit marks, added.stamp)
  marks.push(added)
  true
}
