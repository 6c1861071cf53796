// The field in which a teacher chooses a cast.
import calls { Seen }
import widgets/combobox { MultiSelect, Option }
import ../../share/dancer_names { is_found }
import ../../share/divisions { Placement, place }
import ../../src/dancers { Dancer }
import ../../src/routines { Cast, Proposal }

// Leaves out anyone who has been taken off the roster since they were chosen.
pub fn dancers_with(ids: [Text], roster: [Dancer]) -> List<Dancer> {
  ids.filter_map(id => roster.first_where(dancer => dancer.id == id).map(dancer => copy dancer))
}

pub fn placement_of(cast: [Dancer]) -> Placement? { place(cast.map(dancer => dancer.age)) }

// What the server is sent for a cast: its ids, and the division that the person is being shown.
pub fn proposal(routine_id: Text?, cast: [Dancer]) -> Seen<Proposal> {
  placement = placement_of(cast) else fail calls.invalid("Choose at least one dancer.")
  ids = Cast.of(cast.map(dancer => dancer.id)) else panic("the page offers each dancer once")

  // allow(unchecked-edit): The division is meant to change as they choose, and the server checks it.
  Seen.of(Proposal { routine_id, cast: ids, division: placement.division })
}

fn option_for(dancer: Dancer) -> Option {
  Option { value: dancer.id, label: "{dancer.name}, {dancer.age}" }
}

pub view CastPicker(roster: List<Dancer>, ids: List<Text>, on.change: List<Text>) {
  var search = ""
  live matches = roster
    .filter(dancer => is_found(dancer.name, @search))
    .sorted_by(dancer => (dancer.age, dancer.name[..]))

  <div class="picker">
    <label for="cast">"Cast"</label>
    <MultiSelect
      id="cast"
      placeholder="Add a dancer"
      chosen={dancers_with(ids, roster).map(dancer => option_for(dancer))}
      options={@matches.map(dancer => option_for(dancer))}
      no_options="Nobody else on the roster has that name."
      on.search={@search = value}
      on.change={on.change(value.map(option => option.value))}
    />
    <small class="muted">"Each number is the dancer's age on the contest date."</small>
  </div>
}
