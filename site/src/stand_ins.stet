// What would happen to a routine if one of its dancers were out.
import ../../share/divisions { Division }
import ../../src/dancers { Dancer }
import ./casts { placement_of }
import ./dancer_choices { by_age_and_name }

// The stand-ins who would all put the routine in one division. None stands for going on without.
pub data StandInGroup { division: Division, stand_ins: List<Dancer?> }

// The stand-in takes the absent dancer's place in the list.
pub fn cast_with(cast: [Dancer], absent_id: Str, stand_in: Dancer?) -> List<Dancer> {
  cast.filter_map(dancer => if dancer.id == absent_id { copy stand_in } else { some(copy dancer) })
}

// The routine's own division comes first, and each group has its youngest stand-ins first.
pub fn stand_in_groups(cast: [Dancer], absent_id: Str, available: [Dancer]) -> List<StandInGroup> {
  var choices = by_age_and_name(available).map(it => some(copy it))
  choices.push(none)

  var found = List<StandInGroup>()
  for stand_in in choices {
    division = placement_of(cast_with(cast, absent_id, stand_in))?.division else continue
    if edit found.first_where(group => group.division == division) is some(group) {
      group.stand_ins.push(stand_in)
    } else {
      found.push(StandInGroup { division, stand_ins: [stand_in] })
    }
  }

  current = placement_of(cast)?.division
  found.sort_by(group => (group.division != current, group.division.order()))
  found
}

// Says in a line who could stand in without moving the routine. An older stand-in never makes a
// routine younger, so those who could are an unbroken range of ages.
pub fn leeway(cast: [Dancer], absent_id: Str, available: [Dancer]) -> Text {
  current = placement_of(cast)?.division
  safe_ages = available
    .filter(stand_in => placement_of(cast_with(cast, absent_id, stand_in))?.division == current)
    .map(stand_in => stand_in.age)

  if available.is_empty() { return "Nobody is free to stand in" }
  if safe_ages.size == available.size { return "No stand-in would move it" }
  (some(youngest), some(oldest)) =
    (safe_ages.min(), safe_ages.max()) else return "Any stand-in would move it"

  range = if youngest == oldest { "{youngest}" } else { "{youngest}–{oldest}" }
  "Stays put with a stand-in aged {range}"
}
