// The built-in words, and which of them a handful of letters can spell.

const word_file: Str = embed "words.txt"

// Every word that a customer accepts, in capitals and in alphabetical order within each length.
pub const listed: List<Text> = word_file.upper_ascii().words().list().map(word => Text(word))

// Whether the letters rearrange into the word, with none missing and none to spare.
pub fn spells(letters: [u8], word: [u8]) -> Bool {
  claim result == is_permutation(letters, word)

  letters.size == word.size and has_same_counts(letters, word) and has_same_counts(word, letters)
}

// Whether each letter of `some_letters` comes just as often in `others`.
fn has_same_counts(some_letters: [u8], others: [u8]) -> Bool {
  some_letters.all(
    letter => some_letters.count(it => it == letter) == others.count(it => it == letter)
  )
}

// Returns every listed word that the letters rearrange into.
pub fn spelled_by(letters: [u8]) -> List<Text> {
  claim every word in result { listed.has(word) and is_permutation(letters, word.bytes) }
  claim every word in listed {
    if is_permutation(letters, word.bytes) { result.has(word) }
  }

  listed.filter(word => spells(letters, word))
}
