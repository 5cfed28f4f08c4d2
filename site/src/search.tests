import random { Rng }
import ./helpers { puzzle_on }
import ./model { Group, Model, group_of }
import ./puzzle { Shift }
import ./wishes { Told }
import ./prospects

fn no_clues(puzzle: Puzzle) -> List<Wish> {
  puzzle.answers.map(answer => Wish.for_sale(answer, puzzle.sheet))
}

test "with no plan and no clue, each customer gets their own answer" {
  set_time_limit(2m)
  puzzle = puzzle_on(each("2027-01-23", "2027-03-01", "2026-07-25"), each(Shift.all))
  choice = choose(puzzle, Counter(puzzle.sheet), [], no_clues(puzzle)) else panic("no way")
  for answer in puzzle.answers {
    expect choice.way.sale_to(answer.customer).word == answer.word
  }

  expect choice.verdict is none
}

test "the model finds the morning's two ways" {
  puzzle = puzzle_on("2027-03-01", :morning)
  var model = Model(puzzle.sheet, puzzle.issue)
  ways = model.ways(Counter(puzzle.sheet))
  expect ways.map(way => [0, 1, 2].map(it => model.word_for(way[it]) else "").join(" ")).sorted()
    == ["JAM OMEN PALER", "JAM PEAR LEMON"]
}

// Tears round some word or other, and perhaps sells it.
fn tear_round_a_word(edit counter: Counter, issue: Issue, edit rng: Rng) {
  found = Set.of(lots.on(counter, issue).map(lot => lot.stamps))
  var tears = counter.pieces.flat_map(piece => piece.tears(counter.sheet.max_turns))
  rng.shuffle(edit tears)
  for corners in tears {
    (half, _) = counter.halves_after(corners) else panic("a listed tear was refused")
    if not found.has(stamp_set.of(half.cells, counter.sheet)) { continue }
    counter.tear(corners)
    word = prospects.best_word(counter.sheet.letters_at(half.cells), issue) else panic("no word")
    _ = counter.sell(rng.below(counter.sheet.orders.size), half.cells[0], word) catch _ {}
    return
  }
}

// Some orders are marked, in full or nearly, and some have a clue. Those are to words that are on
// the counter, and mostly to ones that fit together.
fn scribble(puzzle: Puzzle, counter: Counter, edit rng: Rng) -> (List<Mark>, List<Wish>) {
  found = lots.on(counter, puzzle.issue)
  sharings = sharings_of(counter, found)
  var marks = List<Mark>(), wishes = no_clues(puzzle)
  for customer in counter.waiting() {
    for is_pencil in [true, false] {
      pool = if sharings.is_empty() or rng.below(6) == 0 {
        found
      } else {
        sharings[rng.below(sharings.size)].map(at => found[at])
      }

      fitting = pool.filter(lot => lot.word.size == puzzle.sheet.orders[customer])
      if fitting.is_empty() { continue }
      lot = fitting[rng.below(fitting.size)]
      if not is_pencil {
        wishes[customer] = Wish { word: lot.word, stamps: lot.stamps, told: Told.all[rng.below(4)] }
      } else if rng.below(3) == 0 {
        for stamp in stamp_set.cells_in(lot.stamps, puzzle.sheet)[rng.below(5) / 4..] {
          _ = pencil.add(edit marks, Mark { customer, stamp }, counter)
        }
      }
    }
  }

  (marks, wishes)
}

// How well a way meets the preferences that come after the pencil plan: the clues that it keeps,
// whether it uses the sheet's own pieces, and its words on theme.
fn rank(
  way: Map<Int, Group>,
  wishes: [Wish],
  puzzle: Puzzle,
  edit model: Model,
) -> (Int, Bool, Int) {
  var kept = 0, on_theme = 0
  for customer, group in way {
    (wish, word) = (wishes[customer], model.word_for(group) else panic("a way has only words"))
    is_kept = wish.told == :letter and word[0] == wish.word[0]
      or wish.told == :word and word == wish.word
      or wish.told == :stamps and group == stamp_set.places_in(wish.stamps)
    if is_kept { kept += 1 }
    if puzzle.issue.words().has(word) { on_theme += 1 }
  }

  own = puzzle.answers.map(answer => group_of(answer.piece.cells, puzzle.sheet))
  (kept, way.all((_, group) => own.has(group)), on_theme)
}

// Returns what the search said, for the test to see that it has met every kind of answer.
fn expect_same_as_model(
  puzzle: Puzzle,
  counter: Counter,
  edit model: Model,
  edit rng: Rng,
) -> Text {
  (marks, wishes) = scribble(puzzle, counter, edit rng)
  ways = model.ways(counter)
  found = choose(puzzle, counter, marks, wishes)
  expect (found is none) == ways.is_empty()
    and has_way(counter, puzzle.issue) == not ways.is_empty()
  choice = found else return "spoiled"

  plan = Map.of(
    counter.waiting().filter(it => pencil.stamps_for(marks, it).size == puzzle.sheet.orders[it]),
    customer => (customer, pencil.stamps_for(marks, customer)),
  )
  as_marked = ways.filter(way => plan.all((it, cells) => way[it] == group_of(cells, puzzle.sheet)))
  verdict: PlanVerdict? = if plan.is_empty() {
    none
  } else if not as_marked.is_empty() {
    :works
  } else if model.can_share(counter, plan) {
    :too_many_turns
  } else {
    :leaves_someone_out
  }

  expect choice.verdict == verdict
  rivals = if as_marked.is_empty() { ways } else { as_marked }
  chosen = Map.of(
    counter.waiting(),
    it => (it, group_of(choice.way.sale_to(it).piece.cells, puzzle.sheet)),
  )
  expect rivals.has(chosen)
  expect rivals.map(way => rank(way, wishes, puzzle, edit model)).max()
    == rank(chosen, wishes, puzzle, edit model)
  verdict?.name else "no plan"
}

test "the search agrees with trying every tear, on what can be cleared and which way is best" {
  set_time_limit(3m)
  (shift, days) = each((Shift.morning, 28), (Shift.noon, 6), (Shift.evening, 3))
  var rng = random.new(1), answers = Set<Text>()
  for day in 1..=days {
    puzzle = puzzle_on("2027-03-{day.zero_pad(2)}", shift)
    var model = Model(puzzle.sheet, puzzle.issue), start = Counter(puzzle.sheet)

    // A whole evening has too many tears for the model, so it starts from some of its own.
    while start.pieces.any(piece => piece.size() > 20) {
      start.tear(puzzle.tears[start.pieces.size - 1])
    }

    for round in 0..20 {
      var counter = copy start
      for _ in 0..round % 3 { tear_round_a_word(edit counter, puzzle.issue, edit rng) }

      answers.add(expect_same_as_model(puzzle, counter, edit model, edit rng))
    }
  }

  expect answers.keys().sorted()
    == ["leaves_someone_out", "no plan", "spoiled", "too_many_turns", "works"]
}
