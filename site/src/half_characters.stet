// Writing over a saved text that may have half a character in it.
//
// A browser keeps text as UTF-16, in which a character such as an emoji takes two units. Damage can
// leave one of those without the other. Stet's text can't hold such a half, and reads it as U+FFFD,
// so what's read is never quite what's stored. Any save that has the browser compare the two, as
// `Storage.set_if_unchanged` and a slot do, would then be refused for ever.

// This stands in for `Storage.set_if_unchanged`, and compares the texts as Stet reads them.
pub fn set_if_unchanged(key: Str, expected: Text?, text: Str) {
  if Storage.get(:local, key) == expected { _ = Storage.set(:local, key, text) }
}

// Writes a damaged text back as it was read, with U+FFFD for each half, so that its slot can save.
pub fn mend(key: Str) {
  if Storage.get(:local, key) is some(text) and text.contains("\u{FFFD}") {
    _ = Storage.set(:local, key, text)
  }
}
