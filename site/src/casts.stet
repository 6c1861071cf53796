// Where a chosen cast would compete, and how it's saved.
import calls { Seen }
import widgets/toasts
import ../../share/divisions { Placement, place }
import ../../src/cast_requests { Lineup, Proposal }
import ../../src/dancers { Dancer }
import ../../src/routines
import ../../src/state { Cast }

// Leaves out anyone who has been taken off the roster since they were chosen.
pub fn dancers_with(ids: [Text], roster: [Dancer]) -> List<Dancer> {
  ids.filter_map(id => roster.first_where(dancer => dancer.id == id).map(dancer => copy dancer))
}

pub fn placement_of(cast: [Dancer]) -> Placement? { place(cast.map(dancer => dancer.age)) }

// What the server is sent for a cast: its ids, and the division that the person is being shown.
pub fn proposal(routine_id: Text?, cast: [Dancer]) -> Seen<Proposal> {
  placement = placement_of(cast) else fail calls.invalid("Choose at least one dancer.")
  ids = Cast.of(cast.map(dancer => dancer.id)) else panic("the page offers each dancer once")

  // allow(unchecked-edit): The division is meant to change as they choose, and the server checks it.
  Seen.of(Proposal { routine_id, cast: ids, division: placement.division })
}

pub fn save_cast(seen: Seen<Lineup>, proposed: Seen<Proposal>) {
  division = proposed.value.division
  await Server.routines.change_cast(seen, proposed)
  toasts.show("The cast is saved. It competes in {division.label()}.", kind: :success)
}
