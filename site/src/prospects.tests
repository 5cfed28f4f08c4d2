import ./helpers { cell, orchard, path }
import ./sheet { Sheet }

fn prospects(counter: Counter) -> List<Prospect> {
  counter.pieces.map(piece => of(piece, counter, :orchard))
}

expect best_word("RAEP", :orchard) == "PEAR"
expect best_word("RAEP", :birds) == "PARE"
expect best_word("RAEQ", :orchard) is none

test "a piece is sellable if it spells a word that's wanted" {
  var counter = Counter(orchard())
  expect prospects(counter) == [:divisible]
  counter.tear(path(2, 0, "DDLL"))
  expect prospects(counter) == [:sellable("PEAR"), :divisible]
}

test "a piece is useless if it's no word, and isn't the size of several orders" {
  var counter = Counter(orchard())
  counter.tear(path(3, 0, "DDD"))
  counter.tear(path(0, 1, "RRR"))

  // PEF is no word. ARGNOM has six stamps, and no orders add up to that. ILE is LEI.
  expect prospects(counter) == [:useless, :sellable("LEI"), :useless]
}

test "a word is useless once its length is no longer wanted" {
  var counter = Counter(orchard())
  counter.tear(path(3, 0, "DDD"))
  counter.tear(path(2, 0, "DLL"))
  counter.tear(path(0, 2, "RRR"))
  counter.tear(path(2, 1, "R"))
  rag = counter.pieces.find_where(piece => piece.has(cell(0, 1))) else panic("it's there")
  expect prospects(counter)[rag] == :sellable("RAG")
  counter.sell(0, cell(3, 0), "LIE")
  expect prospects(counter).all(prospect => prospect == :useless)
}

test "words of one length are shared out, and follow the pencil" {
  var counter = Counter(Sheet { ..orchard(), orders: [4, 4, 4] })
  counter.tear(path(2, 0, "DDLL"))
  counter.tear(path(2, 2, "RR"))
  expect prospects(counter).count(prospect => prospect is :sellable(_)) == 2
  expect offers(counter, prospects(counter), []).map(offer => offer.customer) == [0, 1]
  marks = [Mark { customer: 2, stamp: cell(1, 1) }, Mark { customer: 0, stamp: cell(3, 0) }]
  expect offers(counter, prospects(counter), marks).map(offer => offer.customer) == [2, 1]
}
