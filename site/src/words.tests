expect spelled_by("RAEP") == ["PARE", "PEAR", "REAP"]
expect spelled_by("QXZ").is_empty()
expect spelled_by("").is_empty()

test "a letter is used exactly as often as it's given" {
  expect spells("LEPAP", "APPLE")
  expect not spells("LEPAA", "APPLE")
  expect not spells("LEPA", "APPLE")
  expect not spells("LEPAPS", "APPLE")
}

test "the list has words of three to six capitals, each of them once" {
  expect listed.all(word => 3 <= word.size <= 6 and word.bytes.all(letter => letter is 'A'..='Z'))
  expect Set.of(listed).size == listed.size
}
