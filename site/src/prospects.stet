// What can still be done with a piece that's on the counter.
import ./counter { Counter, fills_order }
import ./cutting
import ./issues { Issue }
import ./pencil { Mark }
import ./piece { Piece }
import ./shares { leads_to_clearing, share }
import ./words

// A `divisible` piece is the size of several orders together, though it may not hold their words.
pub type Prospect = sellable(word: Text) | divisible | useless

// A sale that could be made now.
pub data Offer { customer: Int, piece: Piece, word: Text }

spec fn has_buyer(piece: Piece, counter: Counter, word: Text) -> Bool {
  any customer in 0..counter.sheet.orders.size {
    counter.is_waiting(customer) and fills_order(counter.sheet, customer, piece, word)
  }
}

pub spec fn is_past_clearing(counter: Counter) -> Bool {
  every end: Counter { not leads_to_clearing(counter, end) }
}

pub fn of(piece: Piece, counter: Counter, issue: Issue) -> Prospect {
  // A piece is for sale exactly when someone would buy it, and as a word that they'd take.
  claim (result is :sellable(_)) == any word in words.listed { has_buyer(piece, counter, word) }
  claim if result is :sellable(word) { has_buyer(piece, counter, word) }

  // Once a piece on the counter is gray, no tears and sales can clear the sheet.
  claim if result is :useless and counter.pieces.has(piece) { is_past_clearing(counter) }

  wanted = counter.waiting().map(customer => counter.sheet.orders[customer])
  if wanted.has(piece.size())
      and best_word(counter.sheet.letters_at(piece.cells), issue) is some(word) {
    return :sellable(word)
  }

  can_divide = cutting.divisions(wanted, piece.size()).any(((chosen, _)) => chosen.size > 1)
  prove every end: Counter {
    if not can_divide and counter.pieces.has(piece) { not leads_to_clearing(counter, end) }
  } by {
    spec taken = counter.waiting().map(customer => share(piece, end, customer))
    is_shared_by_several(piece, counter, end, counter.waiting(), wanted, taken)
  }

  if can_divide { :divisible } else { :useless }
}

// A gray piece spoils a sheet, but a sheet can be spoiled without one.
pub fn has_gray_piece(counter: Counter, issue: Issue) -> Bool {
  claim if result { is_past_clearing(counter) }

  counter.pieces.any(piece => of(piece, counter, issue) == :useless)
}

// If nobody would buy a piece whole, clearing the sheet has to share it among several orders.
proof fn is_shared_by_several(
  piece: Piece,
  now: Counter,
  end: Counter,
  waiting: [Int],
  wanted: [Int],
  taken: [Int],
) {
  require now.pieces.has(piece), leads_to_clearing(now, end)
  require every word in words.listed { not has_buyer(piece, now, word) }
  require every customer: Int {
    waiting.count_of(customer) == if now.is_waiting(customer) { 1 } else { 0 }
  }

  require every customer in waiting { now.is_waiting(customer) }
  require wanted == waiting.map(customer => now.sheet.orders[customer])
  require taken == waiting.map(customer => share(piece, end, customer))
  claim cutting.takes_from(taken, wanted) and taken.sum() == piece.cells.size
  claim taken.count(size => size > 0) > 1

  shares.shares_use_it_up(piece, now, end, waiting)
  prove every customer in waiting {
    0 <= share(piece, end, customer) < piece.cells.size
      and (share(piece, end, customer) == 0
        or share(piece, end, customer) == now.sheet.orders[customer])
  } by {
    shares.is_an_order_or_nothing(piece, now, end, customer)
  }

  one_is_too_few(taken, piece.cells.size)
}

proof fn one_is_too_few(sizes: [Int], total: Int) {
  require total > 0, every size in sizes { 0 <= size < total }
  claim if sizes.count(size => size > 0) == 0 { sizes.sum() == 0 }
  claim if sizes.count(size => size > 0) == 1 { sizes.sum() < total }

  if sizes.size > 0 { one_is_too_few(sizes[..sizes.size - 1], total) }
}

// Pairs the sellable pieces with customers. `prospects` has an item for each piece. A piece goes to
// whoever has most of it marked, and otherwise to someone who hasn't been offered another.
pub fn offers(counter: Counter, prospects: [Prospect], marks: [Mark]) -> List<Offer> {
  spec are_sound = prospects.size == counter.pieces.size and every at, prospect in prospects {
    if prospect is :sellable(word) { has_buyer(counter.pieces[at], counter, word) }
  }

  // Each piece that's for sale is offered, and to someone who will buy it.
  claim if are_sound {
    every at, prospect in prospects {
      if prospect is :sellable(_) {
        any offer in result { offer.piece == counter.pieces[at] }
      }
    }
  }

  claim if are_sound {
    every offer in result {
      counter.allows(:sell(offer.customer, offer.piece.cells[0], offer.word))
    }
  }

  var found = List<Offer>()
  for at, piece in counter.pieces {
    :sellable(word) = prospects[at] else continue
    buyers = counter.waiting().filter(customer => counter.sheet.orders[customer] == word.size)
    keenest = buyers.min_by(buyer => {
      marked = pencil.stamps_for(marks, buyer)
      inside = marked.count(stamp => piece.has(stamp))
      (-inside, found.count(offer => offer.customer == buyer), marked.size)
    })

    found.push(Offer { customer: keenest else panic("a sellable piece has a buyer"), piece, word })
  }

  found
}

// Returns a listed word that the letters spell. The issue's own words come first.
pub fn best_word(letters: [u8], issue: Issue) -> Text? {
  claim (result is none) == every word in words.listed { not is_permutation(letters, word.bytes) }
  claim if result is some(word) {
    words.listed.has(word) and is_permutation(letters, word.bytes)
  }

  spelled = words.spelled_by(letters)
  favorites = issue.words()
  if spelled.first_where(word => favorites.has(word)) is some(word) { return word }
  spelled.first()
}
