// What each customer hopes for, and how much of it they've given away. A list of wishes has one for
// each customer, in the queue's order.
import ./counter { Counter, Sale }
import ./sheet { Sheet }
import ./stamp_set { StampSet }

// A customer gives their word's first letter, then the word, and then its stamps.
pub type Told = nothing | letter | word | stamps

// What's been told after so many clues.
pub fn Told.after(clues: Int) -> Told { Told.all[min(clues, Told.all.size - 1)] }

pub data Wish { word: Text, stamps: StampSet, told: Told = :nothing }

pub fn Wish.for_sale(sale: Sale, sheet: Sheet) -> Wish {
  Wish { word: sale.word, stamps: stamp_set.of(sale.piece.cells, sheet) }
}

pub spec fn Wish.is_for(self, sale: Sale, sheet: Sheet) -> Bool {
  @word == sale.word and @stamps == stamp_set.of(sale.piece.cells, sheet)
}

pub fn Wish.with_next_clue(self) -> Wish { Wish { ..self, told: Told.after(Int(@told) + 1) } }

// Whether a clue has been given, and would still be true if the customer had these stamps as this
// word.
pub fn Wish.is_kept_by(self, word: Str, stamps: StampSet) -> Bool {
  match @told {
    :nothing => false
    :letter => word.bytes.first() == @word.bytes.first()
    :word => word == @word
    :stamps => stamps == @stamps
  }
}

// What the customer wishes for once hints follow a way that makes this sale to them.
pub fn Wish.led_to(self, sale: Sale, sheet: Sheet) -> Wish {
  claim result.is_for(sale, sheet)

  // A clue is withdrawn exactly when it would no longer be true.
  claim result.told == if @is_kept_by(result.word, result.stamps) { @told } else { :nothing }

  next = Wish.for_sale(sale, sheet)
  if @is_kept_by(next.word, next.stamps) { Wish { ..next, told: @told } } else { next }
}

fn Wish.is_met_by(self, sold: Wish) -> Bool { @stamps == sold.stamps or @word == sold.word }

// Passes the wishes on through each of the counter's sales, but for the first `sales_seen`.
pub fn catch_up(edit wishes: List<Wish>, counter: Counter, sales_seen: Int) {
  for at, sale in counter.sales {
    if at < sales_seen { continue }
    pass_on(edit wishes, sale, counter.sales[..at].map(it => it.customer), counter.sheet)
  }
}

// Someone whose wish is sold to another customer takes over that buyer's, with its clues. `served`
// are those who had left before this sale.
fn pass_on(edit wishes: List<Wish>, sale: Sale, served: [Int], sheet: Sheet) {
  spec bought = Wish.for_sale(sale, sheet)
  spec was_wished_for = any customer, wish in old wishes {
    not served.has(customer) and wish.is_met_by(bought)
  }

  // No wish is lost, and none goes to or from a customer who has left. If anyone in the queue
  // wished for what's sold, only such a wish leaves it.
  claim is_permutation(wishes, old wishes)
  claim every customer, wish in old wishes {
    if served.has(customer) and customer != sale.customer { wishes[customer] == wish }
  }

  claim if was_wished_for { wishes[sale.customer].is_met_by(bought) } else { wishes == old wishes }

  sold = Wish.for_sale(sale, sheet)
  owners = List
    .filled_by(wishes.size, customer => customer)
    .filter(customer => not served.has(customer) and wishes[customer].is_met_by(sold))

  // There can be several, if a sheet has a word twice or someone has come back with an old wish.
  // It's the one whose stamps are going, and then one whose card would go on showing the word.
  owner = owners.min_by(customer => {
    wish = wishes[customer]
    (
      wish.stamps & sold.stamps == 0,
      wish.told == :nothing,
      wish.stamps != sold.stamps,
      customer != sale.customer,
    )
  }) else return

  wishes.swap(owner, sale.customer)
}
