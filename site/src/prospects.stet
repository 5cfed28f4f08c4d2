// What can still be done with a piece that's on the counter.
import ./counter { Counter }
import ./cutting
import ./issues { Issue }
import ./pencil { Mark }
import ./piece { Piece }
import ./words

// A `divisible` piece is the size of several orders together, though it may not hold their words.
pub type Prospect = sellable(word: Text) | divisible | useless

// A sale that could be made now.
pub data Offer { customer: Int, piece: Piece, word: Text }

pub fn of(piece: Piece, counter: Counter, issue: Issue) -> Prospect {
  wanted = counter.waiting().map(customer => counter.sheet.orders[customer])
  if wanted.has(piece.size())
      and best_word(counter.sheet.letters_at(piece.cells), issue) is some(word) {
    return :sellable(word)
  }

  can_divide = cutting.divisions(wanted, piece.size()).any(((chosen, _)) => chosen.size > 1)
  if can_divide { :divisible } else { :useless }
}

// Pairs the sellable pieces with customers. `prospects` has an item for each piece. A piece goes to
// whoever has most of it marked, and otherwise to someone who hasn't been offered another.
pub fn offers(counter: Counter, prospects: [Prospect], marks: [Mark]) -> List<Offer> {
  var found = List<Offer>()
  for at, piece in counter.pieces {
    :sellable(word) = prospects[at] else continue
    buyers = counter.waiting().filter(customer => counter.sheet.orders[customer] == word.size)
    keenest = buyers.min_by(buyer => {
      marked = pencil.stamps_for(marks, buyer)
      inside = marked.count(stamp => piece.has(stamp))
      (-inside, found.count(offer => offer.customer == buyer), marked.size)
    })

    found.push(Offer { customer: keenest else panic("a sellable piece has a buyer"), piece, word })
  }

  found
}

// Returns a listed word that the letters spell. The issue's own words come first.
pub fn best_word(letters: [u8], issue: Issue) -> Text? {
  claim (result is none) == every word in words.listed { not is_permutation(letters, word.bytes) }
  claim if result is some(word) {
    words.listed.has(word) and is_permutation(letters, word.bytes)
  }

  spelled = words.spelled_by(letters)
  favorites = issue.words()
  if spelled.first_where(word => favorites.has(word)) is some(word) { return word }
  spelled.first()
}
