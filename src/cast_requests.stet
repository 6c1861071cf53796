// What a page sends to say which cast it showed, or which one was chosen. None of these is saved.
import ../share/divisions { Division }
import ./state { Cast }

// A cast that someone has chosen, with the division that their page showed for it. `routine_id` is
// none for a new routine.
pub data Proposal { routine_id: Text?, cast: Cast, division: Division }

// What a decision about a routine depends on. A screen may be out of date, so the page passes this
// back in place of an id, and the mutation refuses if it has changed since.
pub data Lineup { key id: Text, cast: List<Text>, division: Division }

// What a replacement does to one routine. `proposal` is none if that's left alone.
pub data Change { lineup: Lineup, proposal: Proposal? }

// `changes` has each routine that the absent dancer is in, in the order they were entered. So a new
// title or running order doesn't make it another replacement.
pub data Replacement { absent_id: Text, stand_in_id: Text, changes: List<Change> }
