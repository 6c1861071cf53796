// The routines that have been entered, as the screens show them.
import server/backend { User }
import ../share/divisions { Division }
import ../share/styles { Style }
import ./access
import ./access { Caller }
import ./account
import ./state { Routine, State }

pub data Performer { key id: Text, name: Text }

// Every role may see all of this.
pub data Entry {
  key id: Text,
  title: Text,
  style: Style,
  teacher: Text,
  is_mine: Bool,
  cast: List<Performer>,
  division: Division,
}

pub fn entry(db: State, caller: Caller, id: Str, routine: Routine) -> Entry {
  Entry {
    id,
    title: routine.title,
    style: routine.style,
    teacher: account.name_of(db, routine.teacher_id),
    is_mine: routine.teacher_id == caller.id,
    cast: routine.cast.map(dancer_id => performer(db, dancer_id)),
    division: db.division_of(routine),
  }
}

fn performer(db: State, id: Str) -> Performer {
  Performer { id, name: db.dancers.get(id) else panic("a cast's dancers are on the roster") }
}

export query list(user: User, db: State) -> List<Entry> {
  caller = access.reader(user)
  caller.permit(:see_contest)
  db.entered().map(((id, routine)) => entry(db, caller, id, routine))
}
