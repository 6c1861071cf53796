// The director puts one stand-in in a dancer's place, in all of that dancer's routines at once.
import calls
import server/backend { User }
import ../share/divisions { Division }
import ./access
import ./entries
import ./entries { Lineup }
import ./state { Cast, Routine, State }

pub type Title = state.Title

// `lineup` is the routine as it is now, and `lands_in` is none if it's left alone.
pub data Change { lineup: Lineup, lands_in: Division? }

// What the director's decision depends on. `changes` has each routine that the absent dancer is in,
// in the order they were entered, so that a new title or running order doesn't stop a save.
pub data Replacement { absent_id: Text, stand_in_id: Text, changes: List<Change> }

// One that's left alone and wasn't scored has the stand-in already.
pub data Line { title: Title, change: Change, was_scored: Bool }

// `lines` has the same changes in running order. The show would end `shift` seconds later.
pub data Preview { replacement: Replacement, lines: List<Line>, shift: Int }

export query preview(user: User, db: State, absent_id: Text, stand_in_id: Text) -> Preview {
  _ = access.open_contest(db, access.reader(user), :run_contest)
  planned = replacement(db, absent_id, stand_in_id)
  order = db.program().map(((id, _)) => id)
  lines = planned.changes.map(change => line(db, change))
  Preview {
    lines: lines.sorted_by(it => order.find(it.change.lineup.id) else order.size),
    shift: shift(db, planned),
    replacement: planned,
  }
}

fn replacement(db: State, absent_id: Str, stand_in_id: Str) -> Replacement {
  if stand_in_id == absent_id {
    fail calls.invalid("A dancer can't stand in for themselves.")
  }

  if not db.dancers.has(stand_in_id) {
    fail calls.invalid("That stand-in is no longer on the roster.")
  }

  changes = db.routines_with(absent_id).map(((id, routine)) => {
    lineup = entries.lineup(db, id, routine)
    if db.scored_in(id, routine) is not none or lineup.cast.has(stand_in_id) {
      return Change { lineup, lands_in: none }
    }

    division = db.division_for(swapped(lineup.cast, absent_id, stand_in_id))
      else panic("a cast's dancers are on the roster")

    Change { lineup, lands_in: division }
  })

  Replacement { absent_id, stand_in_id, changes }
}

fn swapped(cast: [Text], absent_id: Str, stand_in_id: Str) -> Cast {
  Cast.of(cast.map(id => if id == absent_id { Text(stand_in_id) } else { copy id }))
    else panic("the stand-in isn't in the cast yet")
}

fn line(db: State, change: Change) -> Line {
  routine = db.routines.get(change.lineup.id) else panic("it's entered")
  Line {
    title: routine.title,
    change,
    was_scored: db.scored_in(change.lineup.id, routine) is not none,
  }
}

fn shift(db: State, planned: Replacement) -> Int {
  var trial = copy db
  for change in planned.changes {
    if change.lands_in is none { continue }
    routine = db.routines.get(change.lineup.id) else panic("it's entered")
    cast = swapped(routine.cast, planned.absent_id, planned.stand_in_id)

    // allow(lost-edit): This is a dry run.
    trial.routines.put(change.lineup.id, Routine { ..routine, cast })
  }

  number = db.contest_number()
  (some(now), some(then)) =
    (db.timetable(number).pop(), trial.timetable(number).pop()) else return 0
  then.ends() - now.ends()
}
