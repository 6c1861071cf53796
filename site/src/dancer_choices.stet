// How dancers are offered wherever one is chosen: for a cast, for a swap or in Replace.
import ../../share/dancer_names { is_found }
import ../../src/dancers { Dancer }

pub const nobody_found = "Nobody else on the roster has that name."

pub fn name_and_age(dancer: Dancer) -> Text { "{dancer.name}, {dancer.age}" }

pub fn by_age_and_name(choices: [Dancer]) -> List<Dancer> {
  choices.sorted_by(dancer => (dancer.age, dancer.name[..]))
}

pub fn search_roster(roster: [Dancer], typed: Str) -> List<Dancer> {
  by_age_and_name(roster.filter(dancer => is_found(dancer.name, typed)))
}
