// Keeps the open sheet in step with the browser's storage, which other tabs write to as well.
import storage
import ./changes { Change }
import ./drawer { Drawer }
import ./old_save { OldSave }
import ./saved_album
import ./saves
import ./sheet { Sheet }

pub helper saved_play(first_name: Str) {
  var name: Text = first_name

  live old_slot =
    storage.slot("sheets", OldSave {}, from_text: OldSave.from_text, on.outside_change: read())

  live other_tabs = storage.watch(saves.prefix, on.outside_change: read())
  var sheets = first_drawer()

  pub live progress = @sheets.find(@name)
  pub live is_unsaved = not @sheets.unsaved().is_empty() or saved_album.is_unsaved

  pub fn open(name: Str) {
    @name = name
    read()
  }

  // Reads the open sheet as it's saved now, even if this tab has missed another's saves.
  pub fn catch_up() { saves.read(edit @sheets, @name, latest_old_save()) }

  // Makes the change to the latest save. Each change also tries again to save all that there was no
  // room for. Returns false if the change was refused.
  pub fn apply(change: Change, sheet: Sheet) -> Bool {
    saved_album.try_again()
    saves.play(edit @sheets, @name, sheet, change, latest_old_save())
  }

  // This goes by the old save as the tab last heard of it, which will do for a look at a sheet.
  fn read() { saves.read(edit @sheets, @name, @old_slot.value) }

  fn first_drawer() -> Drawer {
    var first = Drawer()
    saves.read(edit first, @name, @old_slot.value)
    first
  }

  // A slot knows only of the saves that its tab has heard about, until it's read again.
  fn latest_old_save() -> OldSave {
    @old_slot.read_again()
    @old_slot.value
  }
}
