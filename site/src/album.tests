fn cleared(puzzle: Puzzle, customers: Int) -> Counter {
  var counter = Counter(puzzle.sheet)
  for corners in puzzle.tears { counter.tear(corners) }
  for answer in puzzle.answers[..customers] {
    counter.sell(answer.customer, answer.piece.cells[0], answer.word)
  }

  counter
}

test "a stamp is earned once, by clearing the whole of its own sheet" {
  date = Date.parse("2027-03-01") else panic("that's a date")
  (morning, noon) = (Puzzle.daily(date, :morning), Puzzle.daily(date, :noon))
  var album = Album()
  album.add(morning, cleared(morning, 2))
  album.add(noon, cleared(morning, 3))
  expect album.entries == [] and album.next_shift(date) == :morning
  for _ in 0..2 { album.add(morning, cleared(morning, 3)) }
  expect album.entries == [Entry { date, shift: :morning, issue: :orchard }]
  expect album.next_shift(date) == :noon
}

const saved_entries: List<Text> = [
  `{"date":"2027-03-01","shift":"morning","issue":"orchard"}`,
  `{"date":"2027-02-28","shift":"noon","issue":"sea"}`,
  `{"date":"2027-02-01","shift":"evening","issue":"birds"}`,
]

fn album_text(entries: [Text]) -> Text { "\{\"entries\":[{entries.join(",")}]}" }

// Wherever this stands among the entries, they're all kept, and still are after a save.
fn expect_others_kept(damaged: Str) {
  intact = json.decode<Album>(album_text(saved_entries)).entries
  for at in 0..=saved_entries.size {
    var entries = saved_entries
    entries.insert(at, damaged)
    read = Album.from_text(album_text(entries)) else panic("the album was lost")
    after = read.entries.size - (intact.size - at)
    expect read.entries[..at] == intact[..at] and read.entries[after..] == intact[at..]
    for entry in read.entries[at..after] { expect damaged.contains(entry.issue.name) }
    expect Album.from_text(json.encode(read))?.entries == read.entries
  }
}

const victim = `{"date":"2027-02-28","shift":"morning","issue":"farm"}`

type Field = date | shift | issue

// Some other JSON takes the place of a field or of the entry, or any text that of a part of it.
type Damage = field(Field, json.Sample) | whole(json.Sample) | splice(u8, u8, Text)

test "whatever happens to one entry, the others are kept" (damage: Damage) {
  expect_others_kept(match damage {
    :field(field, value) => {
      written = json.parse(victim).at(field.name).json()
      victim.replace(written, value.tree().json())
    }
    :whole(value) => value.tree().json()
    :splice(one, other, text) => {
      (a, b) = (one % (victim.size + 1), other % (victim.size + 1))
      "{victim[..min(a, b)]}{text}{victim[max(a, b)..]}"
    }
  })
}

test "an entry with a slip in its punctuation loses no other" {
  at = each(0..victim.size)
  for slip in ["", `"`, "\{", "}", "[", "]", ",", `\`] {
    expect_others_kept("{victim[..at]}{slip}{victim[at + 1..]}")
  }
}

test "an album that's cut short isn't guessed at" {
  whole = album_text(saved_entries)
  expect Album.from_text(whole[..each(0..whole.size)]) is none
}
