// Bands and winners. The director and the judges watch them come in, and teachers see them once the
// director has published them.
import calls { Seen }
import time { Date }
import server/backend { Tx, User }
import ../share/awards { Contender, Total, wins }
import ./access
import ./access { Caller }
import ./entries
import ./entries { Entry }
import ./state { Contest, State }

// `total` is none until the routine is scored.
pub data Placing { entry: Entry, total: Total?, is_winner: Bool }

// `placings` goes by division, with the best first, and is none while they're kept from the caller.
pub data Results {
  contest_name: Text,
  date: Date,
  is_published: Bool,
  placings: List<Placing>?,
  may_publish: Bool,
}

export query of(user: User, db: State) -> Results {
  caller = access.reader(user)
  held = access.contest(db, caller, :see_contest)
  Results {
    contest_name: held.name,
    date: held.date,
    is_published: held.is_published,
    placings: if access.may_see_totals(caller, held) { placings(db, caller) } else { none },
    may_publish: caller.may(:run_contest) and not held.is_published,
  }
}

fn placings(db: State, caller: Caller) -> List<Placing> {
  listed = db.entered().map(((id, routine)) => entries.entry(db, caller, id, routine))
  field = listed.map(entry => Contender {
    division: entry.division,
    total: db.scores.get(entry.id)?.marks.total(),
  })

  var found = List.filled_by(listed.size, i => Placing {
    entry: listed[i],
    total: field[i].total,
    is_winner: wins(field[i], field),
  })

  found.sort_by(placing => (placing.entry.division.order(), -(placing.total else -1)))
  found
}

// This can't be undone, so it's refused if the results aren't those that the director was shown.
export mutation publish(edit db: State, edit tx: Tx, seen: Seen<List<Placing>>) {
  caller = access.writer(tx)
  held = access.open_contest(db, caller, :run_contest)
  current = placings(db, caller)
  if current.is_empty() { fail calls.invalid("There are no results to publish yet.") }
  if current.first_where(placing => placing.total is none) is some(waiting) {
    fail calls.invalid(
      "{waiting.entry.title} hasn't been scored. If it won't be danced, withdraw it first."
    )
  }

  seen.check_unchanged(current)
  db.contests.put(db.contest_number(), Contest { ..held, is_published: true })
}
