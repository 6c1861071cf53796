// What a teacher does with a routine.
import calls { Edit, Seen }
import server/backend { Tx }
import ../share/lengths { Length, usual_length }
import ../share/styles { Style }
import ./access
import ./access { Caller }
import ./cast_requests { Lineup, Proposal }
import ./entries
import ./state { Routine, State, Title }

pub data Details { title: Title, style: Style, length: Length = usual_length }

// `shown` has the division that the page showed for this cast. It never decides the division.
export mutation enter(
  edit db: State,
  edit tx: Tx,
  shown: Seen<Proposal>,
  details: Details,
) -> Text {
  claim if succeeds {
    db.routines.row(result)?.cast == shown.value.cast
      and db.division_for(shown.value.cast) == shown.value.division
  }

  caller = access.writer(tx)
  access.permit_entry(db, caller)
  check_proposal(db, none, shown.value)
  (id, cast, division) = (tx.new_id(), shown.value.cast, shown.value.division)
  Details { title, style, length } = details
  db.routines.insert(id, Routine {
    contest: db.contest_number(),
    teacher_id: caller.id,
    title,
    style,
    cast,
    known_division: division,
    shown_division: division,
    length,
  })

  db.proposals.put(id, shown)
  id
}

export mutation update(edit db: State, edit tx: Tx, id: Text, change: Edit<Details>) -> Details {
  saved = access.routine_to_change(db, access.writer(tx), id)
  details = change.over(Details { title: saved.title, style: saved.style, length: saved.length })
  Details { title, style, length } = details
  if length != saved.length and db.is_locked(id, saved) {
    fail calls.invalid(
      "That routine has been scored, so its length is locked at {saved.length}.",
      field: "length",
    )
  }

  db.routines.put(id, Routine { ..saved, title, style, length })
  details
}

// As in `enter`, the cast is only saved if it lands in the division that was `shown`.
export mutation change_cast(
  edit db: State,
  edit tx: Tx,
  seen: Seen<Lineup>,
  shown: Seen<Proposal>,
) {
  claim if succeeds {
    db.routines.row(seen.value.id)?.cast == shown.value.cast
      and db.division_for(shown.value.cast) == shown.value.division
  }

  (caller, id) = (access.writer(tx), seen.value.id)
  saved = access.routine_to_recast(db, caller, id)
  seen.check_unchanged(entries.lineup(db, id, saved))
  check_proposal(db, id, shown.value)
  db.routines.put(id, with_cast(saved, caller, shown.value))
  db.proposals.put(id, shown)
}

// If this moves a routine that isn't the caller's, its teacher gets a notice (moves.stet).
pub fn with_cast(saved: Routine, caller: Caller, shown: Proposal) -> Routine {
  (cast, division) = (shown.cast, shown.division)
  known_division = if caller.owns(saved) { division } else { saved.known_division }
  Routine { ..saved, cast, known_division, shown_division: division }
}

export mutation withdraw(edit db: State, edit tx: Tx, seen: Seen<Lineup>) {
  id = seen.value.id
  saved = access.routine_to_withdraw(db, access.writer(tx), id)
  seen.check_unchanged(entries.lineup(db, id, saved))
  db.routines.remove(id)
  db.proposals.remove(id)
}

// A page's ages are out of date if the director has just changed a birth date or the contest's.
fn check_proposal(db: State, routine_id: Text?, shown: Proposal) {
  claim succeeds
    == (shown.routine_id == routine_id and db.division_for(shown.cast) == shown.division)

  if shown.routine_id != routine_id {
    fail calls.invalid("That cast was chosen for another routine.")
  }

  division = db.division_for(shown.cast)
    else fail calls.invalid("Someone in that cast is no longer on the roster.")

  if division != shown.division {
    fail calls.invalid(
      "An age has changed, so that cast would now be in {division.label()}. Check it and save again."
    )
  }
}
