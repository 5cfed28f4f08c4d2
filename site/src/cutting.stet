// Works out how a blank sheet is to be torn, before any letter is printed on it.
import random { Rng }
import ./grid { Corner, turn_count }
import ./piece { Piece }

// Making the tears in this order leaves these pieces.
pub data Cutting { tears: List<List<Corner>> = [], pieces: List<Piece> = [] }

// Finds tears at random that leave a piece of each size. The sizes add up to the piece's own. It
// tries every way before it returns none, so whether it finds one doesn't depend on its luck.
pub fn cut(piece: Piece, sizes: [Int], max_turns: Int, edit rng: Rng) -> Cutting? {
  if sizes.size == 1 { return Cutting { pieces: [piece] } }
  for path in tears_to_try(piece, max_turns, edit rng) {
    (first, second) = piece.tear(path, max_turns) catch _ { panic("a listed tear was refused") }
    for (first_sizes, second_sizes) in divisions(sizes, first.size()) {
      one = cut(first, first_sizes, max_turns, edit rng) else continue
      other = cut(second, second_sizes, max_turns, edit rng) else continue
      return Cutting { tears: [path] + one.tears + other.tears, pieces: one.pieces + other.pieces }
    }
  }

  none
}

// Straight tears come last, since a sheet of plain strips would be dull.
fn tears_to_try(piece: Piece, max_turns: Int, edit rng: Rng) -> List<List<Corner>> {
  var tears = piece.tears(max_turns)
  rng.shuffle(edit tears)
  tears.sort_by(path => turn_count(path) == 0)
  tears
}

// `taken` is the sizes, with 0 in place of each that's left out.
pub spec fn takes_from(taken: [Int], sizes: [Int]) -> Bool {
  taken.size == sizes.size
    and every at, size in taken { size == 0 or size > 0 and size == sizes[at] }
}

// Returns the ways to deal the sizes into two groups, so that the first adds up to `total`.
pub fn divisions(sizes: [Int], total: Int) -> List<(List<Int>, List<Int>)> {
  // No way is left out.
  claim every taken: List<Int> {
    if takes_from(taken, sizes) and taken.sum() == total {
      any division in result { division.0.size == taken.count(size => size > 0) }
    }
  }

  size = sizes.first() else return if total == 0 { [([], [])] } else { [] }
  if total < 0 { return [] }
  with_it = divisions(sizes[1..], total - size).map(((chosen, rest)) => ([size] + chosen, rest))
  without_it = divisions(sizes[1..], total).map(((chosen, rest)) => (chosen, [size] + rest))
  prove every taken: List<Int> {
    if takes_from(taken, sizes) and taken.sum() == total {
      any division in with_it + without_it { division.0.size == taken.count(it => it > 0) }
    }
  } by {
    spec others: List<Int> = taken[1..]
    prove taken == [taken[0]] + others
  }

  with_it + without_it
}
