import codec
import sha256
import ./helpers { drawn, path }

fn day(text: Str) -> Date { Date.parse(text) else panic("that isn't a date") }

// A Puzzle can't be made unless its tears and answers clear the sheet, so these only have to make
// some.
test "every queue of every shift can be cut from its sheet, in every issue" {
  set_time_limit(2m)
  shift = each(Shift.all)
  orders = each(shift.queues())
  var rng = random.new(1)
  for issue in Issue.all {
    puzzle = make(day("2027-03-01"), shift, issue, orders, edit rng)
    expect puzzle.answers.map(answer => Int(answer.word.size)) == orders
    expect puzzle.answers.all(answer => issue.words().has(answer.word))
    expect Set.of(puzzle.answers.map(answer => answer.word)).size == orders.size
  }
}

// check_answer.stet relies on this, to blame a tear for each spoiled sheet and never a sale.
test "no order is as long as two others" {
  for orders in each(Shift.all).queues() {
    [shortest, next, .., longest] = orders.sorted() else panic("a queue has three orders or more")
    expect shortest + next > longest
  }
}

test "answers are refused unless they're the torn pieces, in the queue's order" {
  puzzle = Puzzle.daily(day("2027-03-01"), :morning)
  (sheet, tears) = (puzzle.sheet, puzzle.tears)
  [jam, pear, lemon] = puzzle.answers else panic("there are three")
  expect clears(sheet, tears, [jam, pear, lemon])
  expect not clears(sheet, tears, [pear, jam, lemon])
  expect not clears(sheet, tears, [jam, pear])
  expect not clears(sheet, tears[..1], [jam, pear, lemon])

  // This piece starts with a stamp of LEMON's, which is all that a sale names.
  (strip, _) = sheet.whole().tear(path(0, 1, "RRRR"), 0)
  expect lemon.piece.has(strip.cells[0])
  expect not clears(sheet, tears, [jam, pear, Sale { ..lemon, piece: strip }])
}

test "there are sheets for dates long ago and far ahead" {
  date = day(each("0001-01-01", "1969-12-31", "2028-02-29", "9999-12-31"))
  shift = each(Shift.all)
  expect Puzzle.daily(date, shift).tears.size == shift.queues()[0].size - 1
}

test "a day's three sheets are from different issues, and the next day's are new" {
  first_day = day("2027-01-01")
  date = first_day.plus_days(each(0..16)) else panic("that's a date")
  issues = Shift.all.map(shift => Puzzle.daily(date, shift).issue)
  expect Set.of(issues).size == 3
  next = date.plus_days(1) else panic("that's a date")
  expect Puzzle.daily(date, :morning).sheet != Puzzle.daily(next, :morning).sheet
}

// The tests below pin the sheets as they were first published. If one fails, don't paste in the new
// value: the change has given players different sheets, and their saved moves will no longer fit.

// The issue, the rows of letters and the answers.
fn summary(date: Str, shift: Shift) -> Text {
  puzzle = Puzzle.daily(day(date), shift)
  rows = puzzle.sheet.letters.chunks(puzzle.sheet.columns).list().map(row => row.utf8_lossy())
  words = puzzle.answers.map(answer => answer.word)
  "{puzzle.issue.name}: {rows.join(" ")}: {words.join(" ")}"
}

test summary {
  "2027-01-09", :morning => "railway: POPE SDTB TOCA: CAB STOP DEPOT"
  "2027-01-09", :noon    => "kitchen: CRUED SMERL ASOPI IMRNA: LID APRON SAUCER SIMMER"
  "2027-03-01", :morning => "orchard: LENM ARPO EJMA: JAM PEAR LEMON"
  "2027-03-01", :noon    => "winter: SEDCT GILON HLIMT REFIE: FIRE COLD SLEIGH MITTEN"
  "2027-03-01", :evening => "garden: AARLLY EDNIBO SPTEDI TCELET EROWLV: BED LILY SPADE NECTAR VIOLET TROWEL"
  "1969-12-31", :noon    => "woods: HWWLO AOILT SRESF EALGD: ASH GLADE WILLOW FOREST"
}

// All that a player can see of a puzzle, including what its hints give away.
fn in_full(puzzle: Puzzle) -> Text {
  sheet = puzzle.sheet
  answers = puzzle.answers.map(it => "{it.word} {drawn(it.piece, sheet.columns, sheet.rows)}")
  """
    {puzzle.issue.name} {sheet.columns} {sheet.max_turns} {sheet.letters.utf8_lossy()}
    {sheet.orders.map(order => "{order}").join(" ")} {answers.join(" ")}
    """
}

fn fingerprint(lines: [Text]) -> Text { codec.hex(sha256.sha256(lines.join("\n"))[..8]) }

// Stands for every sheet of so many days, which are `stride` days apart.
fn fingerprint_of_days(first: Str, count: Int, stride: Int) -> Text {
  dates = List.filled_by(count, at => day(first).plus_days(at * stride) else panic("that's a date"))
  fingerprint(dates.flat_map(date => Shift.all.map(shift => in_full(Puzzle.daily(date, shift)))))
}

test "the sheets of all of 2027, and of days before and after it, stay as they are" {
  set_time_limit(2m)
  (first, count, stride, published) = each(
    ("2027-01-01", 92, 1, "3f7b870251501fcd"),
    ("2027-04-02", 92, 1, "0ca5e16e9c6742dc"),
    ("2027-07-02", 92, 1, "c7973b20e79749be"),
    ("2027-10-01", 92, 1, "37c0c32f8fb5d9c0"),
    ("2026-12-31", 32, -11, "65a8b1e825e597b1"),
    ("2028-02-29", 32, 367, "958b9e47492f149f"),
  )
  expect fingerprint_of_days(first, count, stride) == published
}

// A changed word may be one that none of the days above happened to draw.
test "the issues and their words stay as they are, and in their order" {
  lines = Issue.all.map(issue => "{issue.name} {issue.words().join(" ")}")
  expect fingerprint(lines) == "aaff2d7aa29f90e3"
}
