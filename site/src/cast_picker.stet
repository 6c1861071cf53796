// The field in which a teacher chooses a cast.
import widgets/combobox { MultiSelect, Option }
import ../../src/dancers { Dancer }
import ./casts { dancers_with }
import ./dancer_choices { name_and_age, nobody_found, search_roster }

fn option_for(dancer: Dancer) -> Option { Option { value: dancer.id, label: name_and_age(dancer) } }

pub view CastPicker(roster: List<Dancer>, ids: List<Text>, on.change: List<Text>) {
  var search = ""
  live matches = search_roster(roster, @search)

  <div class="picker">
    <label for="cast">"Cast"</label>
    <MultiSelect
      id="cast"
      placeholder="Add a dancer"
      chosen={dancers_with(ids, roster).map(dancer => option_for(dancer))}
      options={@matches.map(dancer => option_for(dancer))}
      no_options={nobody_found}
      on.search={@search = value}
      on.change={on.change(value.map(option => option.value))}
    />
    <small class="muted">"Each number is the dancer's age on the contest date."</small>
  </div>
}
