// What each customer hopes for, and how much of it they've given away. A list of wishes has one for
// each customer, in the queue's order.
import ./counter { Sale }
import ./sheet { Sheet }
import ./stamp_set { StampSet }

// A customer gives their word's first letter, then the word, and then its stamps.
pub type Told = nothing | letter | word | stamps

pub data Wish { word: Text, stamps: StampSet, told: Told = :nothing }

pub fn Wish.for_sale(sale: Sale, sheet: Sheet) -> Wish {
  Wish { word: sale.word, stamps: stamp_set.of(sale.piece.cells, sheet) }
}

// Whether a clue has been given, and would still be true if the customer had these stamps as this
// word.
pub fn Wish.is_kept_by(self, word: Str, stamps: StampSet) -> Bool {
  match @told {
    :nothing => false
    :letter => word.bytes.first() == @word.bytes.first()
    :word => word == @word
    :stamps => stamps == @stamps
  }
}
