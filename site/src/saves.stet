// Each sheet is saved under a key of its own. So neither a save nor damage can reach another, and
// nothing here takes longer as more are played.
import json
import ./changes { Change }
import ./drawer { Drawer }
import ./half_characters
import ./old_save { OldSave }
import ./progress { Progress }
import ./sheet { Sheet }

pub const prefix = "sheet/"

fn key_of(name: Str) -> Text { "{prefix}{name}" }

pub proof fn no_key_is_shared(name: Str, other: Str) {
  claim name == other or key_of(name) != key_of(other)
}

pub fn read(edit sheets: Drawer, name: Str, old_copies: OldSave) {
  sheets.take_in(name, Storage.get(:local, key_of(name)), old_copies)
}

// Makes the change to what's saved now, even if this tab has missed another's saves. Then it saves
// all the unsaved play that there's room for. Returns false if the change was refused.
pub fn play(
  edit sheets: Drawer,
  name: Str,
  sheet: Sheet,
  change: Change,
  old_copies: OldSave,
) -> Bool {
  read(edit sheets, name, old_copies)
  is_accepted = sheets.apply(name, sheet, change)
  for unsaved in sheets.unsaved() {
    write(sheets, unsaved)
    read(edit sheets, unsaved, old_copies)
  }

  is_accepted
}

// Nothing is written if there's no room, or if another tab has saved the sheet since it was read.
fn write(sheets: Drawer, name: Str) {
  // It only ever writes this sheet's play under this sheet's key, and removes nothing.
  claim before Storage.set(_, key, text) {
    key == key_of(name) and text is some(it) and json.try_decode<Progress>(it) == sheets.find(name)
  }

  folder = sheets.folder(name)
  half_characters.set_if_unchanged(key_of(name), folder.text, json.encode(folder.now))
}
