// The corrections that a judge has typed on this device, in any tab, and hasn't saved.
import drafts
import ../../src/scoring { Sheet }

// A name that begins with a slash is the same draft's however the sheet's address is written.
pub fn draft_name(id: Str) -> Text { "/scoring/{id}#correction" }

fn drafts_for(id: Str) -> List<drafts.Summary> {
  drafts.all.filter(draft => draft.place == draft_name(id))
}

// A draft outlasts a clearing or a publishing, but can't be saved then.
pub fn is_unsaved(sheet: Sheet) -> Bool {
  sheet.card is not none and sheet.refusal is none and not drafts_for(sheet.entry.id).is_empty()
}

pub fn discard(id: Str) {
  for draft in drafts_for(id) { drafts.discard(draft) }
}
