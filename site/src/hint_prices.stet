// Which hints are free. Any other adds one to the count on the receipt.
import ./counter { Counter, Move }
import ./grid { Corner }
import ./pencil { Mark }
import ./progress { Known, Progress, counter_after }
import ./search { Planned }
import ./sheet { Sheet }
import ./wishes { Wish }

// A check is free if it tells the player only what they know already.
pub fn is_check_free(progress: Progress, told: Known) -> Bool { progress.known == told }

// What they still know once a change has been made. That a copy is spoiled holds for as long as
// it's played, but that it can be cleared holds only until its pieces or marks change.
pub fn still_known(
  progress: Progress,
  moves_before: [Move],
  marks_before: [Mark],
  sheet: Sheet,
) -> Known {
  if progress.known != :can_be_cleared { return progress.known }
  looks_the_same = progress.moves == moves_before
    and pencil.look_alike(progress.marks, marks_before, counter_after(moves_before, sheet))
  if looks_the_same { :can_be_cleared } else { :nothing }
}

// A red line is free if a sale took the last one away, and nothing has been torn since. Who bought
// a piece can tip the choice of a way, so it needn't be the same line, unless the pencil plan has
// gained an order.
pub fn is_red_line_free(progress: Progress, path: List<Corner>?, plan: [Planned]) -> Bool {
  progress.last_red_line is some(last)
    and not last.is_drawn
    and (path == last.path or plan.all(order => last.plan.has(order)))
}

// A customer's stamps are free to have again, in case their marks have been rubbed out. So is any
// clue that a sale has put out of sight.
pub fn is_next_clue_free(wishes: [Wish], customer: Int, counter: Counter) -> Bool {
  wishes[customer].told == :stamps
    or left_with_a_buyer(wishes[customer].with_next_clue(), wishes, counter)
}

// Whether this clue was already given by a customer who then bought something else.
fn left_with_a_buyer(clue: Wish, wishes: [Wish], counter: Counter) -> Bool {
  counter.sales.any(sale => {
    (gone, bought) = (wishes[sale.customer], Wish.for_sale(sale, counter.sheet))
    Int(gone.told) >= Int(clue.told)
      and gone.word.size == clue.word.size
      and gone.is_kept_by(clue.word, clue.stamps)
      and not gone.is_kept_by(bought.word, bought.stamps)
  })
}
