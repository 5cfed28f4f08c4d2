// The album, as the browser keeps it.
import storage
import ./album { Album }
import ./counter { Counter }
import ./half_characters
import ./puzzle { Puzzle }

const album_key = "album"

live slot = storage.slot(album_key, Album(), from_text: Album.from_text, shows_notice: false)
pub live album = @slot.value
pub live is_unsaved = @slot.has_failed

// Adds the puzzle's stamp, if this counter has earned it.
pub fn add(puzzle: Puzzle, counter: Counter) { save(it => it.add(puzzle, counter)) }

// The slot keeps the stamps that there was no room for, so any save will take them along.
pub fn try_again() {
  if @is_unsaved {
    save(_ => {})
  }
}

fn save(change: pure fn(edit Album)) {
  half_characters.mend(album_key)
  @slot.change(change)
}
