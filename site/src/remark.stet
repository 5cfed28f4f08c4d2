// What a customer makes of the stamps that are marked for them.
import ./counter { Counter }
import ./grid { Cell }
import ./issues { Issue }
import ./piece
import ./prospects { best_word }

pub type Remark = no_word | would_do(word: Text) | not_in_one_piece(word: Text)

// There's none until the order is marked in full.
pub fn on(marked: [Cell], customer: Int, counter: Counter, issue: Issue) -> Remark? {
  if marked.size < counter.sheet.orders[customer] { return none }
  word = best_word(counter.sheet.letters_at(marked), issue) else return :no_word
  if piece.hang_together(marked) { :would_do(word) } else { :not_in_one_piece(word) }
}

pub fn Remark.text(self) -> Text {
  match self {
    :no_word => "That's no word I know."
    :would_do(word) => "{word} would do!"
    :not_in_one_piece(word) => "{word}, but not in one piece."
  }
}
