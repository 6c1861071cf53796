// The routines that have been entered, as the screens show them.
import server/backend { User }
import ../share/divisions { Division }
import ../share/lengths { Length }
import ../share/styles { Style }
import ../share/timetable { Slot, slot_of }
import ./access
import ./access { Caller }
import ./account
import ./cast_requests { Lineup }
import ./dancers
import ./dancers { Dancer }
import ./roles
import ./scoring
import ./scoring { Card, GivenScore }
import ./state { Routine, State, Title }

pub data Performer { key id: Text, name: Text, is_on_roster: Bool }

// Every role may see all of this.
pub data Entry {
  key id: Text,
  title: Title,
  style: Style,
  length: Length,
  teacher: Text,
  is_mine: Bool,
  cast: List<Performer>,
  division: Division,
  is_scored: Bool,
}

// `dancers` is the cast with their ages, and `available` is the rest of the roster. Both are empty
// for someone who may not see ages, and after the contest, when the roster may have moved on.
// `to_clear` is none unless there's a score that the caller may clear. `is_locked` is true from the
// first score on, and `is_cleared` from a clearing until it's scored afresh.
pub data RoutinePage {
  entry: Entry,
  lineup: Lineup,
  slot: Slot,
  dancers: List<Dancer>,
  available: List<Dancer>,
  rivals: List<Entry>,
  card: Card?,
  to_clear: GivenScore?,
  is_locked: Bool,
  is_cleared: Bool,
  may_edit: Bool,
  may_recast: Bool,
  may_withdraw: Bool,
}

// Whether an entry shows a saved routine's whole cast, in the division that it competes in.
pub spec fn is_accurate(db: State, shown: Entry) -> Bool {
  db.routines.row(shown.id) is some(routine)
    and shown.cast.map(it => it.id) == routine.cast
    and shown.division == db.competes_in(shown.id)
    and shown.is_scored == (db.scores.row(shown.id) is not none)
}

pub fn lineup(db: State, id: Str, routine: Routine) -> Lineup {
  Lineup { id, cast: routine.cast, division: db.division_of(id, routine) }
}

pub fn entry(db: State, caller: Caller, id: Str, routine: Routine) -> Entry {
  claim result.id == id
  claim if db.is_valid() and identical(db.routines.row(id), some(routine)) {
    is_accurate(db, result)
  }

  Entry {
    id,
    title: routine.title,
    style: routine.style,
    length: routine.length,
    teacher: account.name_of(db, routine.teacher_id),
    is_mine: caller.owns(routine),
    cast: routine.cast.map(dancer_id => performer(db, dancer_id)),
    division: db.division_of(id, routine),
    is_scored: db.scores.has(id),
  }
}

// Once the results are published, a dancer can be taken off the roster, and their name goes too.
fn performer(db: State, id: Str) -> Performer {
  name = db.dancers.get(id)
  Performer { id, is_on_roster: name is not none, name: name else "A former dancer" }
}

// Gives the running order. Someone who has no role yet is sent nothing, and their first screen says
// why.
export query list(user: User, db: State) -> List<Entry> {
  claim succeeds
    and if db.is_valid() {
      every shown in result { is_accurate(db, shown) }
    }

  // Anyone who has a role is sent every routine in the contest, and no others.
  claim succeeds and every id: Text {
    (any shown in result { shown.id == id })
      == (roles.with_rank(user.role) is not :waiting
        and db.routines.row(id)?.contest == db.contests.size())
  }

  caller = access.reader(user)
  if not caller.may(:see_contest) { return [] }
  db.routines_in_order().map(((id, routine)) => entry(db, caller, id, routine))
}

export query one(user: User, db: State, id: Text) -> RoutinePage {
  claim if succeeds and db.is_valid() {
    result.entry.id == id
      and is_accurate(db, result.entry)
      and result.lineup.division == result.entry.division
  }

  // Its time is the one in its own contest's timetable.
  claim if succeeds and db.routines.row(id) is some(saved) {
    result.slot.item.id == id
      and not result.slot.item.is_break
      and any slot in db.timetable(saved.contest) { identical(slot, result.slot) }
  }

  caller = access.reader(user)
  routine = access.routine(db, caller, id)
  is_open = not db.is_published(routine.contest)
  lock = db.lock_on(id, routine)
  roster = if is_open { dancers.everyone(db, caller) } else { List<Dancer>() }
  score = access.score(db, caller, id)
  RoutinePage {
    entry: entry(db, caller, id, routine),
    lineup: lineup(db, id, routine),
    slot: slot_of(db.timetable(routine.contest), id),
    dancers: routine.cast.filter_map(
      dancer_id => roster.first_where(it => it.id == dancer_id).map(it => copy it)
    ),
    available: roster.filter(dancer => not routine.cast.has(dancer.id)),
    rivals: rivals(db, caller, id, routine),
    card: score.map(it => scoring.card_of(it)),
    to_clear: if is_open and caller.may(:run_contest) {
      score.map(it => scoring.given(id, it))
    } else {
      none
    },
    is_locked: lock is not none,
    is_cleared: lock?.is_cleared == true,
    may_edit: access.change_refusal(db, caller, routine) is none,
    may_recast: access.recast_refusal(db, caller, id, routine) is none,
    may_withdraw: access.withdrawal_refusal(db, caller, id, routine) is none,
  }
}

// The other routines in the same division.
pub fn rivals(db: State, caller: Caller, id: Str, routine: Routine) -> List<Entry> {
  division = db.division_of(id, routine)
  db.entered_in(routine.contest)
    .map(((other_id, other)) => entry(db, caller, other_id, other))
    .filter(other => other.division == division and other.id != id)
}
