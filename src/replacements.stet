// The director puts one stand-in in a dancer's place, in all of that dancer's routines at once.
import calls { Seen }
import server/backend { Tx, User }
import ./access
import ./cast_requests { Change, Proposal, Replacement }
import ./entries
import ./roles
import ./routines
import ./state { Cast, Routine, State, Title, in_running_order }

// `was_scored` says that it's locked. Any other that's left alone has the stand-in already.
pub data Line { title: Title, change: Change, was_scored: Bool }

// `lines` has the same changes in running order. The show would end `shift` seconds later.
pub data Preview { replacement: Replacement, lines: List<Line>, shift: Int }

// Whether a list has just the absent dancer's routines in this contest, each as it's saved and with
// what's to become of it.
spec fn is_accurate(db: State, listed: Replacement) -> Bool {
  Replacement { absent_id, stand_in_id, changes } = listed
  misses_none = every id: Text {
    if db.routines.row(id) is some(routine)
        and routine.contest == db.contests.size()
        and routine.cast.has(absent_id) {
      any change in changes { change.lineup.id == id }
    }
  }

  has_none_twice = every j in 0..changes.size {
    every i in 0..j { changes[i].lineup.id != changes[j].lineup.id }
  }

  misses_none and has_none_twice and every change in changes {
    id = change.lineup.id
    db.routines.row(id) is some(routine)
      and routine.contest == db.contests.size()
      and routine.cast.has(absent_id)
      and change.lineup.cast == routine.cast
      and (if db.is_valid() { change.lineup.division == db.competes_in(id) })
      and (change.proposal is none)
        == (routine.cast.has(stand_in_id)
          or db.scores.row(id) is not none
          or routine.cleared_in is not none)
      and if change.proposal is some(proposal) {
        proposal.routine_id == id
          and proposal.division == db.due_division(routine.contest, proposal.cast)
          and proposal.cast.size == routine.cast.size
          and every i in 0..routine.cast.size {
            proposal.cast[i]
              == if routine.cast[i] == absent_id { stand_in_id } else { routine.cast[i] }
          }
      }
  }
}

export query preview(user: User, db: State, absent_id: Text, stand_in_id: Text) -> Preview {
  claim if succeeds { roles.with_rank(user.role) is :director }
  claim if succeeds {
    result.replacement.absent_id == absent_id
      and result.replacement.stand_in_id == stand_in_id
      and is_accurate(db, result.replacement)
  }

  // The lines that are drawn are the changes that would be saved.
  claim if succeeds {
    is_permutation(result.lines.map(it => it.change), result.replacement.changes)
  }

  _ = access.open_contest(db, access.reader(user), :run_contest)
  planned = replacement(db, absent_id, stand_in_id)
  lines = planned.changes.map(change => line(db, change))
  Preview {
    lines: in_running_order(lines, db.saved_order(db.contest_number()), it => it.change.lineup.id),
    shift: shift(db, planned),
    replacement: planned,
  }
}

export mutation save(edit db: State, edit tx: Tx, seen: Seen<Replacement>) {
  claim if succeeds { roles.with_rank(old tx.role) is :director }

  // Only a list that's still right is saved.
  claim if succeeds { is_accurate(old db, seen.value) }

  // Each cast that it proposed is saved, in the division that it showed.
  claim every change in seen.value.changes {
    if succeeds and change.proposal is some(proposal) {
      db.routines.row(change.lineup.id) is some(routine)
        and routine.cast == proposal.cast
        and routine.contest == db.contests.size()
        and db.due_division(db.contests.size(), proposal.cast) == proposal.division
    }
  }

  // No other routine changes, and nor does anything but a cast and the record of its division.
  claim every id: Text {
    if succeeds
        and not (any change in seen.value.changes {
          change.lineup.id == id and change.proposal is not none
        }) {
      identical(db.routines.row(id), (old db).routines.row(id))
    }
  }

  claim every id: Text {
    if succeeds and (old db).routines.row(id) is some(was) {
      db.routines.row(id) is some(now)
        and (now.title, now.style, now.length) == (was.title, was.style, was.length)
    }
  }

  claim identical(
    (db.dancers, db.running_orders, db.plans),
    ((old db).dancers, (old db).running_orders, (old db).plans),
  )

  // No routine is missed: the dancer is only still in one that's locked or had the stand-in.
  claim every id: Text {
    if succeeds
        and db.routines.row(id) is some(routine)
        and routine.contest == db.contests.size()
        and routine.cast.has(seen.value.absent_id) {
      routine.cast.has(seen.value.stand_in_id)
        or db.scores.row(id) is not none
        or routine.cleared_in is not none
    }
  }

  caller = access.writer(tx)
  _ = access.open_contest(db, caller, :run_contest)
  seen.check_unchanged(replacement(db, seen.value.absent_id, seen.value.stand_in_id))
  changes = seen.value.changes
  for done, change in changes {
    invariant every i in 0..done {
      if changes[i].proposal is some(sent) {
        db.routines.row(changes[i].lineup.id) is some(now)
          and now.cast == sent.cast
          and now.shown_division == sent.division
      }
    }

    invariant every id: Text {
      identical(db.routines.row(id), (old db).routines.row(id)) or any i in 0..done {
        changes[i].lineup.id == id and changes[i].proposal is not none
      }
    }

    proposal = change.proposal else continue
    saved = access.routine_to_recast(db, caller, change.lineup.id)
    db.routines.put(change.lineup.id, routines.with_cast(saved, caller, proposal))
  }

  db.replacements.put(db.contest_number(), seen)
}

fn replacement(db: State, absent_id: Str, stand_in_id: Str) -> Replacement {
  claim if succeeds {
    result.absent_id == absent_id and result.stand_in_id == stand_in_id
  }

  claim if succeeds and not db.is_published(db.contests.size()) { is_accurate(db, result) }

  if stand_in_id == absent_id {
    fail calls.invalid("A dancer can't stand in for themselves.")
  }

  if not db.dancers.has(stand_in_id) {
    fail calls.invalid("That stand-in is no longer on the roster.")
  }

  changes = db.routines_with(absent_id).map(((id, routine)) => {
    lineup = entries.lineup(db, id, routine)
    if db.is_locked(id, routine) or lineup.cast.has(stand_in_id) {
      return Change { lineup, proposal: none }
    }

    cast = Cast.of(lineup.cast.map(it => if it == absent_id { Text(stand_in_id) } else { copy it }))
      else panic("the stand-in isn't in the cast yet")

    division = db.division_for(cast) else panic("a cast's dancers are on the roster")
    Change { lineup, proposal: Proposal { routine_id: id, cast, division } }
  })

  Replacement { absent_id, stand_in_id, changes }
}

fn line(db: State, change: Change) -> Line {
  id = change.lineup.id
  routine = db.routines.get(id) else panic("it's entered")
  Line { title: routine.title, change, was_scored: db.is_locked(id, routine) }
}

fn shift(db: State, planned: Replacement) -> Int {
  var trial = copy db
  for change in planned.changes {
    proposal = change.proposal else continue
    routine = db.routines.get(change.lineup.id) else panic("it's entered")

    // allow(lost-edit): This is a dry run.
    trial.routines.put(change.lineup.id, Routine { ..routine, cast: proposal.cast })
  }

  number = db.contest_number()
  (some(now), some(then)) =
    (db.timetable(number).pop(), trial.timetable(number).pop()) else return 0
  then.ends() - now.ends()
}
