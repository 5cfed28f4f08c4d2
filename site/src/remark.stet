// What a customer makes of the stamps that are marked for them.
import ./counter { Counter, fills_order, lies_within }
import ./grid { Cell }
import ./issues { Issue }
import ./piece { Piece, can_be_connected }
import ./prospects { best_word }
import ./words

pub type Remark = no_word | would_do(word: Text) | not_in_one_piece(word: Text)

// There's none until the order is marked in full.
pub fn on(marked: [Cell], customer: Int, counter: Counter, issue: Issue) -> Remark? {
  spec letters = marked.map(cell => counter.sheet.printed_at(cell))
  spec is_full = marked.size == counter.sheet.orders[customer]
    and every cell in marked { marked.count_of(cell) == 1 }
  spec is_word = any word in words.listed { is_permutation(letters, word.bytes) }
  spec are_joined = can_be_connected(marked) and any whole in counter.pieces {
    every cell in marked { whole.has(cell) }
  }

  claim (result is not none) == is_full
  claim (result is some(:no_word)) == (is_full and not is_word)
  claim (result is some(:would_do(_))) == (is_full and is_word and are_joined)
  claim if result is some(:would_do(word) | :not_in_one_piece(word)) {
    words.listed.has(word) and is_permutation(letters, word.bytes)
  }

  if marked.size != counter.sheet.orders[customer]
      or marked.any(cell => marked.count(it => it == cell) > 1) {
    return none
  }

  word = best_word(counter.sheet.letters_at(marked), issue) else return :no_word

  // Stamps that are side by side are joined only if they're in the same piece.
  share_a_piece = counter.pieces.any(whole => marked.all(cell => whole.has(cell)))
  if share_a_piece and piece.hang_together(marked) {
    :would_do(word)
  } else {
    :not_in_one_piece(word)
  }
}

// If stamps would do, no two of them have come apart and none is sold, and the customer would take
// them as that word.
pub proof fn leads_nobody_on(
  marked: [Cell],
  customer: Int,
  counter: Counter,
  issue: Issue,
  word: Text,
) {
  require on(marked, customer, counter, issue) == :would_do(word)
  claim every a in marked {
    every b in marked {
      every held in counter.pieces { held.has(a) == held.has(b) }
    }
  }

  claim every cell in marked {
    every sale in counter.sales { not sale.piece.has(cell) }
  }

  claim every torn_out: Piece {
    if is_permutation(torn_out.cells, marked) {
      fills_order(counter.sheet, customer, torn_out, word)
    }
  }

  prove every cell in marked {
    every one, held in counter.pieces {
      every other, also in counter.pieces {
        if held.has(cell) and also.has(cell) { one == other }
      }
    }
  }
}

// A customer never turns down stamps that they'd buy if they were torn out of their piece.
pub proof fn puts_nobody_off(
  marked: [Cell],
  customer: Int,
  counter: Counter,
  issue: Issue,
  torn_out: Piece,
  word: Text,
) {
  require is_permutation(torn_out.cells, marked), lies_within(torn_out, counter.pieces)
  require fills_order(counter.sheet, customer, torn_out, word)
  claim if on(marked, customer, counter, issue) returns said { said is some(:would_do(_)) }
}

pub fn Remark.text(self) -> Text {
  match self {
    :no_word => "That's no word I know."
    :would_do(word) => "{word} would do!"
    :not_in_one_piece(word) => "{word}, but not in one piece."
  }
}
