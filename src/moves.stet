// A routine can change division though its teacher hasn't touched it: the director may change its
// cast, correct a birth date or move the contest. The director is warned first, and the teacher is
// told afterward.
import calls { Seen }
import time { Date }
import server/backend { Tx, User }
import ../share/divisions { Division }
import ./access
import ./state { Contest, Routine, State }

pub data Move { key id: Text, title: Text, from: Division, to: Division }

// The routines that would move if this dancer had another birth date.
export query if_born_on(user: User, db: State, dancer_id: Text, date: Date?) -> List<Move> {
  caller = access.reader(user)
  _ = access.contest(db, caller, :keep_roster)
  (some(name), some(birth_date)) = (db.dancers.get(dancer_id), date) else return []
  var trial = copy db

  // allow(lost-edit): This is a dry run.
  trial.put_dancer(caller, dancer_id, name, birth_date)
  between(db, trial)
}

// The routines that would move if the contest were on another date.
export query if_held_on(user: User, db: State, date: Date?) -> List<Move> {
  caller = access.reader(user)
  held = access.contest(db, caller, :run_contest)
  var trial = copy db

  // allow(lost-edit): This is a dry run.
  trial.put_contest(caller, Contest { ..held, date: date else held.date })
  between(db, trial)
}

fn between(db: State, trial: State) -> List<Move> {
  if db.is_published(db.contest_number()) { return [] }
  db.entered().filter_map(((id, routine)) => {
    move_of(id, routine, db.division_of(id, routine), try trial.division_for(routine.cast))
  })
}

fn move_of(id: Str, routine: Routine, from: Division, to: Division) -> Move? {
  if from == to { none } else { Move { id, title: routine.title, from, to } }
}

fn unseen_move(db: State, id: Str, routine: Routine) -> Move? {
  move_of(id, routine, routine.known_division, db.division_of(id, routine))
}

// The caller's routines that aren't in the division where they last saw them.
export query unseen(user: User, db: State) -> List<Move> {
  own = access.own_routines(db, access.reader(user))

  // The proofs in privacy.stet can follow a secret through `map`, but not through `filter_map`.
  own.map(((id, routine)) => unseen_move(db, id, routine)).filter_map(move => copy move)
}

export mutation acknowledge(edit db: State, edit tx: Tx, seen: Seen<Move>) {
  id = seen.value.id
  saved = access.own_routine(db, access.writer(tx), id)
  move = unseen_move(db, id, saved) else return
  seen.check_unchanged(move)
  db.routines.put(id, Routine { ..saved, known_division: move.to })
}
