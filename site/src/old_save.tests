type Field = moves | marks | clues | tears_shown | sheets_spoiled

// One sheet of an old save, in whose place there's some other JSON.
type Damage = field(Field, json.Sample) | progress(json.Sample) | whole(json.Sample)

fn filed(name: Str, progress: Str) -> Text { "\{\"name\":\"{name}\",\"progress\":{progress}}" }

fn expect_others_kept(damaged: Str, at: Int) {
  var sheets: List<Text> = [filed("first", `{"clues":[1]}`), filed("last", `{"tears_shown":2}`)]
  sheets.insert(at, damaged)
  read = OldSave.from_text("\{\"sheets\":[{sheets.join(",")}]}") else panic("it's well formed")
  expect read.find("first") == Progress { clues_paid_for: [1] }
  expect read.find("last") == Progress { red_lines_paid_for: 2 }
}

test "whatever JSON is in one sheet's place, the others are kept" (damage: Damage) {
  damaged = match damage {
    :field(field, value) => filed("damaged", "\{\"{field.name}\":{value.tree().json()}}")
    :progress(value) => filed("damaged", value.tree().json())
    :whole(value) => value.tree().json()
  }

  for at in 0..=2 { expect_others_kept(damaged, at) }
}

test "a sheet that repeats a name, nests deeply or has half a character loses no other" {
  moves = each(`[],"moves":[]`, "[".repeat(2000) + "]".repeat(2000), `"\ud800"`, "1e999")
  expect_others_kept(filed("damaged", "\{\"moves\":{moves}}"), 1)
}

// A save that isn't JSON isn't guessed at.
expect OldSave.from_text(`{"sheets":[{"name":"first","progress":{"clues":[1]}},{"na`) is none
