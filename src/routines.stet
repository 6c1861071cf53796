// What a teacher does with a routine.
import calls
import server/backend { Tx }
import ../share/divisions { Division }
import ../share/styles { Style }
import ./access
import ./state { Routine, State }

pub type Cast = state.Cast
pub type Title = state.Title

pub data Details { title: Title, style: Style }

// `shown` is the division that the page showed for this cast. It's only compared.
export mutation enter(
  edit db: State,
  edit tx: Tx,
  cast: Cast,
  shown: Division,
  details: Details,
) -> Text {
  caller = access.writer(tx)
  _ = access.contest(db, caller, :enter_routines)
  check_division(db, cast, shown)
  id = tx.new_id()
  Details { title, style } = details
  db.routines.insert(id, Routine {
    contest: db.contest_number(),
    teacher_id: caller.id,
    title,
    style,
    cast,
  })

  id
}

// A page's ages are out of date if the director has just changed a birth date or the contest's.
fn check_division(db: State, cast: Cast, shown: Division) {
  claim succeeds == (db.division_for(cast) == shown)

  division = db.division_for(cast)
    else fail calls.invalid("Someone in that cast is no longer on the roster.")

  if division != shown {
    fail calls.invalid(
      "An age has changed, so that cast would now be in {division.label()}. Check it and save again."
    )
  }
}
