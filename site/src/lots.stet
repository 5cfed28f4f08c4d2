// The words that lie in the unsold pieces, and how those pieces can be shared out into them.
// Whether they could be torn apart is left to seams.stet.
import ./counter { Counter }
import ./issues { Issue }
import ./piece { Piece }
import ./sheet { Sheet }
import ./stamp_set { StampSet }
import ./words

// Stamps that hang together in one piece, and the word that they'd be sold as.
pub data Lot { stamps: StampSet, word: Text, is_on_theme: Bool }

// Returns every lot that a waiting customer would buy.
pub fn on(counter: Counter, issue: Issue) -> List<Lot> {
  sheet = counter.sheet
  lengths = counter.waiting().map(customer => sheet.orders[customer])
  favorites = issue.words()
  spellings = words_by_letters(favorites, sheet, lengths)
  groups = counter.pieces.flat_map(piece => groups_in(piece, sheet, lengths))
  groups.filter_map(stamps => {
    letters = stamp_set.places_in(stamps).map(at => sheet.letters[at])
    word = try spellings.get(letters.sorted())
    Lot { stamps, word, is_on_theme: favorites.has(word) }
  })
}

// Files the words under their sorted letters. Of several with the same letters, a favorite is kept,
// or else the first that's listed.
fn words_by_letters(favorites: [Text], sheet: Sheet, lengths: [Int]) -> Map<List<u8>, Text> {
  var filed = Map.of(favorites, word => (word.bytes.sorted(), word))
  for word in words.listed {
    if lengths.has(word.size) and word.bytes.all(letter => sheet.letters.has(letter)) {
      _ = filed.get_or_insert(word.bytes.sorted(), word)
    }
  }

  filed
}

// Every connected group of the piece's stamps that has one of these sizes, in an order that no tear
// changes.
fn groups_in(piece: Piece, sheet: Sheet, sizes: [Int]) -> List<StampSet> {
  stamps = piece.cells.map(
    cell => (
      stamp_set.of([cell], sheet),
      stamp_set.of(piece.cells.filter(other => other.touches(cell)), sheet),
    )
  )

  var found = List<StampSet>(), groups: List<StampSet> = stamps.map(((stamp, _)) => stamp)
  for size in 2..=(sizes.max() else 0) {
    var grown = Set<StampSet>()
    for group in groups {
      for (stamp, neighbors) in stamps {
        if group & stamp == 0 and group & neighbors != 0 { grown.add(group | stamp) }
      }
    }

    groups = grown.keys()
    if sizes.has(size) { found.extend(groups) }
  }

  found.sorted()
}

// Returns every choice of lots that uses each of the stamps once, with a lot of each size. A lot is
// given by its position.
pub fn sharings(lots: [Lot], stamps: StampSet, sizes: [Int]) -> List<List<Int>> {
  var search = Search {
    by_first_stamp: List.filled(32, List<Entry>()),
    wanted: List.filled_by((sizes.max() else 0) + 1, size => sizes.count(it => it == size)),
  }

  for at, lot in lots {
    entry = Entry { at, stamps: lot.stamps, size: lot.stamps.count_ones() }
    if sizes.has(entry.size) {
      search.by_first_stamp[lot.stamps.trailing_zeros()].push(entry)
    }
  }

  search.share_out(stamps)
  search.found
}

data Entry { at: Int, stamps: StampSet, size: Int }

// `wanted` says how many more lots of each size are needed.
data Search {
  by_first_stamp: List<List<Entry>>,
  wanted: List<Int>,
  chosen: List<Int> = [],
  found: List<List<Int>> = [],
}

// The first of the stamps has to go in some lot, and will be that lot's first.
fn Search.share_out(edit self, stamps: StampSet) {
  if stamps == 0 {
    if @wanted.all(count => count == 0) { @found.push(@chosen) }
    return
  }

  first = stamps.trailing_zeros()
  for at in 0..@by_first_stamp[first].size {
    entry = @by_first_stamp[first][at]
    if entry.stamps & ~stamps != 0 or @wanted[entry.size] == 0 { continue }
    @wanted[entry.size] -= 1
    @chosen.push(entry.at)
    @share_out(stamps & ~entry.stamps)
    _ = @chosen.pop()
    @wanted[entry.size] += 1
  }
}
