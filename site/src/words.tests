import codec
import sha256

expect spelled_by("RAEP") == ["PARE", "PEAR", "REAP"]
expect spelled_by("QXZ").is_empty()
expect spelled_by("").is_empty()

test "a letter is used exactly as often as it's given" {
  expect spells("LEPAP", "APPLE")
  expect not spells("LEPAA", "APPLE")
  expect not spells("LEPA", "APPLE")
  expect not spells("LEPAPS", "APPLE")
}

test "the list has words of three to six capitals, each of them once" {
  expect listed.all(word => 3 <= word.size <= 6 and word.bytes.all(letter => letter is 'A'..='Z'))
  expect Set.of(listed).size == listed.size
}

// When you add a word to words.txt, put it here too, in capitals.
const added_since_release: List<Text> = [
  "BYES", "NAYS", "WOWS", "GAMED", "MUSTS", "PERMS", "TEMPS", "WILDS", "CLONED",
]

// A saved game in which a word was sold comes back untorn once that word is gone. So if this fails,
// put the word back, and don't paste in the new value.
test "no word is ever taken out of the list" {
  expect added_since_release.filter(word => not listed.has(word)) == []
  released = listed.filter(word => not added_since_release.has(word)).sorted()
  expect codec.hex(sha256.sha256(released.join(" "))[..8]) == "4f9de8f7e2aef1b9"
}
