// The director puts one stand-in in a dancer's place, in all of that dancer's routines at once.
import calls { Seen }
import server/backend { Tx, User }
import ./access
import ./entries
import ./routines
import ./state { Cast, Proposal, Routine, State }

pub type Change = state.Change
pub type Replacement = state.Replacement
pub type Title = state.Title

// One that's left alone and wasn't scored has the stand-in already.
pub data Line { title: Title, change: Change, was_scored: Bool }

// `lines` has the same changes in running order. The show would end `shift` seconds later.
pub data Preview { replacement: Replacement, lines: List<Line>, shift: Int }

export query preview(user: User, db: State, absent_id: Text, stand_in_id: Text) -> Preview {
  _ = access.open_contest(db, access.reader(user), :run_contest)
  planned = replacement(db, absent_id, stand_in_id)
  order = db.program().map(((id, _)) => id)
  lines = planned.changes.map(change => line(db, change))
  Preview {
    lines: lines.sorted_by(it => order.find(it.change.lineup.id) else order.size),
    shift: shift(db, planned),
    replacement: planned,
  }
}

export mutation save(edit db: State, edit tx: Tx, seen: Seen<Replacement>) {
  caller = access.writer(tx)
  _ = access.open_contest(db, caller, :run_contest)
  seen.check_unchanged(replacement(db, seen.value.absent_id, seen.value.stand_in_id))
  for change in seen.value.changes {
    proposal = change.proposal else continue
    saved = access.routine_to_recast(db, caller, change.lineup.id)
    db.routines.put(change.lineup.id, routines.with_cast(saved, caller, proposal))
  }

  db.replacements.put(db.contest_number(), seen)
}

fn replacement(db: State, absent_id: Str, stand_in_id: Str) -> Replacement {
  if stand_in_id == absent_id {
    fail calls.invalid("A dancer can't stand in for themselves.")
  }

  if not db.dancers.has(stand_in_id) {
    fail calls.invalid("That stand-in is no longer on the roster.")
  }

  changes = db.routines_with(absent_id).map(((id, routine)) => {
    lineup = entries.lineup(db, id, routine)
    if db.scored_in(id, routine) is not none or lineup.cast.has(stand_in_id) {
      return Change { lineup, proposal: none }
    }

    cast = Cast.of(lineup.cast.map(it => if it == absent_id { Text(stand_in_id) } else { copy it }))
      else panic("the stand-in isn't in the cast yet")

    division = db.division_for(cast) else panic("a cast's dancers are on the roster")
    Change { lineup, proposal: Proposal { routine_id: id, cast, division } }
  })

  Replacement { absent_id, stand_in_id, changes }
}

fn line(db: State, change: Change) -> Line {
  id = change.lineup.id
  routine = db.routines.get(id) else panic("it's entered")
  Line { title: routine.title, change, was_scored: db.scored_in(id, routine) is not none }
}

fn shift(db: State, planned: Replacement) -> Int {
  var trial = copy db
  for change in planned.changes {
    proposal = change.proposal else continue
    routine = db.routines.get(change.lineup.id) else panic("it's entered")

    // allow(lost-edit): This is a dry run.
    trial.routines.put(change.lineup.id, Routine { ..routine, cast: proposal.cast })
  }

  number = db.contest_number()
  (some(now), some(then)) =
    (db.timetable(number).pop(), trial.timetable(number).pop()) else return 0
  then.ends() - now.ends()
}
