// The first release saved all of its sheets as one text. That's only ever read now, and stands for
// each of them until it's played again.
import json { Json }
import ./progress { Progress }

pub data Filed is Json { name: Text, progress: Progress }

pub data OldSave is Json { sheets: List<Filed> = [] }

data Unread is Json { sheets: List<json.RawJson> = [] }

// A damaged sheet is left out, and takes no other with it.
pub fn OldSave.from_text(text: Str) -> OldSave? {
  if json.try_decode<OldSave>(text) is some(intact) { return intact }
  unread = try json.try_decode<Unread>(text)
  OldSave { sheets: unread.sheets.filter_map(sheet => json.try_decode<Filed>(sheet.text())) }
}

pub fn OldSave.find(self, name: Str) -> Progress {
  @sheets.first_where(it => it.name == name)?.progress else Progress {}
}
