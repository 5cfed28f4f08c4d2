import ./words

test "every word of an issue is one that customers accept, with letters of its own" {
  issue_words = each(Issue.all).words()
  expect issue_words.filter(word => not words.listed.has(word)) == []
  expect Set.of(issue_words.map(word => word.bytes.sorted())).size == issue_words.size
}

test "an issue has enough words of each length for a whole queue" {
  length = each(3..=6)
  expect each(Issue.all).words().count(word => word.size == length) >= 4
}
