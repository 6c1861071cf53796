// Says how long a routine waits for its dancers, and what another cast would do to the show.
import locale
import ../../share/lengths { span }
import ../../share/timetable { Slot, schedule }
import ../../src/dancers { Dancer }
import ../../src/entries { Entry }
import ../../src/running_order { Timetable }

// Gives "Waits 4 min for Dee and Eli".
pub fn wait_in_words(slot: Slot, entry: Entry) -> Text {
  late = entry.cast.filter(performer => slot.waits_for.has(performer.id))
  "Waits {span(slot.wait())} for {locale.list(late.map(performer => performer.name))}"
}

// Gives none if the routine wouldn't wait, and the show would end when it does now.
pub fn advice(saved: Timetable, routine_id: Str, cast: [Dancer]) -> Text? {
  at = try saved.rows.find_where(row => row.id == routine_id)
  var items = saved.rows.map(row => copy row.slot.item)
  items[at].cast = cast.map(dancer => dancer.id)
  slots = schedule(saved.settings, items)
  last = slots.size - 1
  shift = slots[last].ends() - saved.rows[last].slot.ends()
  if slots[at].wait() == 0 {
    if shift == 0 { return none }
    return "It wouldn't wait, and the show would end {shift_in_words(shift)}."
  }

  late = cast.filter(dancer => slots[at].waits_for.has(dancer.id))
  names = locale.list(late.map(dancer => Text(dancer.name)))
  "It would wait {span(slots[at].wait())} for {names}, and the show would end {shift_in_words(shift)}."
}

pub fn shift_in_words(seconds: Int) -> Text {
  if seconds == 0 { return "at the same time" }
  if seconds > 0 { "{span(seconds)} later" } else { "{span(-seconds)} earlier" }
}
