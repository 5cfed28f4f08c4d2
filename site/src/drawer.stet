// The sheets that this tab has opened, with any play on them that's still to be saved.
import json
import ./changes { Change, has_effect }
import ./counter { Counter }
import ./old_save { OldSave }
import ./progress { Progress, counter_left_by }
import ./sheet { Sheet }

// `text` is what storage last had for the sheet, and `saved` is how that would open.
pub data Folder { text: Text? = none, saved: Progress = Progress {}, now: Progress = Progress {} }

fn Folder.is_unsaved(self) -> Bool { @now != @saved }

pub type Drawer { folders: Map<Text, Folder> = Map() }

pub fn Drawer.new() -> Drawer { Drawer {} }

pub fn Drawer.folder(self, name: Str) -> Folder { @folders.get(name) else Folder {} }

pub fn Drawer.find(self, name: Str) -> Progress { @folder(name).now }

pub fn Drawer.unsaved(self) -> List<Text> { @folders.keys().filter(it => @folder(it).is_unsaved()) }

// What the player sees of the sheet that's filed under this name.
spec fn Drawer.counter(self, name: Str, sheet: Sheet) -> Counter {
  counter_left_by(@find(name).moves, sheet)
}

// No other sheet changes, however many there are.
spec fn keeps_the_others(before: Drawer, after: Drawer, name: Str) -> Bool {
  every other: Text { other == name or after.folder(other) == before.folder(other) }
}

// This is the only way to play a sheet. Returns false if the change was refused.
pub fn Drawer.apply(edit self, name: Str, sheet: Sheet, change: Change) -> Bool {
  spec before = (old self).counter(name, sheet)

  // No tear or sale is lost unless the player gave up on that very counter, whatever another tab
  // has saved meanwhile. A cleared sheet stays cleared.
  claim change == :take_fresh_sheet(before) or @counter(name, sheet).follows(before)
  claim if before.is_cleared() { @counter(name, sheet) == before }
  claim has_effect(change, result, before, @counter(name, sheet))

  // A change that's refused costs no hint, and rubs out no mark. None lowers the count of hints.
  claim result or @folder(name) == (old self).folder(name)
  claim @find(name).hint_count() >= (old self).find(name).hint_count()
  claim @folder(name) == Folder { ..(old self).folder(name), now: @find(name) }
  claim keeps_the_others(old self, self, name)

  var folder = @folder(name)
  is_accepted = changes.apply(edit folder.now, change, sheet)
  @folders[name] = folder
  proof counter.follows_itself(before)
  is_accepted
}

// Takes in the text that storage has for a sheet. Unsaved play stands until something is saved in
// its place, by this tab or another.
pub fn Drawer.take_in(edit self, name: Str, text: Text?, old_copies: OldSave) {
  spec before = (old self).folder(name)
  claim if before.is_unsaved() and text == before.text {
    @folder(name) == before
  } else {
    @find(name) == progress_in(text, name, old_copies) and not @folder(name).is_unsaved()
  }

  claim @folder(name).text == text and keeps_the_others(old self, self, name)

  if @folder(name).is_unsaved() and @folder(name).text == text { return }
  saved = progress_in(text, name, old_copies)
  @folders[name] = Folder { text, saved, now: saved }
}

// A sheet whose own text is damaged starts again, and doesn't go back to its old copy.
fn progress_in(text: Text?, name: Str, old_copies: OldSave) -> Progress {
  own = text else return old_copies.find(name)
  json.try_decode<Progress>(own) else Progress {}
}

// A sheet that has been saved opens just as it was left, whatever the old save has.
pub proof fn opens_as_it_was_left(left: Progress, name: Str, old_copies: OldSave) {
  claim progress_in(json.encode(left), name, old_copies) == left
}
