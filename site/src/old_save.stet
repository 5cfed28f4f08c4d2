// Reads what earlier releases saved.
import json { Json }
import ./counter { Sale }
import ./progress { Progress }
import ./sheet { Sheet }
import ./wishes { Told, Wish }

pub data Filed is Json { name: Text, progress: Progress }

// The first release saved all of its sheets as one text. That's only ever read now, and stands for
// each of them until it's played again.
pub data OldSave is Json { sheets: List<Filed> = [] }

data Unread is Json { sheets: List<json.RawJson> = [] }

// A damaged sheet is left out, and takes no other with it.
pub fn OldSave.from_text(text: Str) -> OldSave? {
  if json.try_decode<OldSave>(text) is some(intact) { return intact }
  unread = try json.try_decode<Unread>(text)
  OldSave { sheets: unread.sheets.filter_map(sheet => json.try_decode<Filed>(sheet.text())) }
}

pub fn OldSave.find(self, name: Str) -> Progress {
  @sheets.first_where(it => it.name == name)?.progress else Progress {}
}

// The releases before "Check my work" saved no wishes, but only who gave each clue, which was
// always about that customer's own answer. With no clues, these are the wishes that every sheet
// starts with.
pub fn wishes_from(clue_givers: [Int], answers: [Sale], sheet: Sheet) -> List<Wish> {
  answers.map(answer => Wish {
    ..Wish.for_sale(answer, sheet),
    told: Told.after(clue_givers.count(it => it == answer.customer)),
  })
}
