// Bands and winners. The director and the judges watch them come in, and teachers see them once the
// director has published them.
import calls { Seen }
import time { Date }
import server/backend { Tx, User }
import ../share/awards { Contender, Total, wins }
import ./access
import ./access { Caller }
import ./entries
import ./entries { Entry }
import ./state { Contest, State }

// `total` is none until the routine is scored.
pub data Placing { entry: Entry, total: Total?, is_winner: Bool }

pub data ListedContest { key number: Int, name: Text, date: Date }

// `placings` goes by division, with the best first, and is none while they're kept from the caller.
pub data Results {
  contest: ListedContest,
  other_contests: List<ListedContest>,
  is_published: Bool,
  placings: List<Placing>?,
  may_publish: Bool,
}

// Gives the results of an earlier contest, or else of the one that's being held.
export query of(user: User, db: State, contest_number: Int? = none) -> Results {
  caller = access.reader(user)
  number = contest_number else db.contest_number()
  held = access.numbered_contest(db, caller, number)
  every_contest = db.contests.all().reversed().map(row => listed(row.key(), row.value()))
  Results {
    contest: listed(number, held),
    other_contests: every_contest.filter(other => other.number != number),
    is_published: held.is_published,
    placings: if access.may_see_totals(caller, held) { placings(db, caller, number) } else { none },
    may_publish: caller.may(:run_contest) and not held.is_published,
  }
}

fn listed(number: Int, contest: Contest) -> ListedContest {
  ListedContest { number, name: contest.name, date: contest.date }
}

fn placings(db: State, caller: Caller, contest_number: Int) -> List<Placing> {
  entered =
    db.entered_in(contest_number).map(((id, routine)) => entries.entry(db, caller, id, routine))
  field = entered.map(entry => Contender {
    division: entry.division,
    total: db.scores.get(entry.id)?.marks.total(),
  })

  var found = List.filled_by(entered.size, i => Placing {
    entry: entered[i],
    total: field[i].total,
    is_winner: wins(field[i], field),
  })

  found.sort_by(placing => (placing.entry.division.order(), -(placing.total else -1)))
  found
}

// This can't be undone, so it's refused if the results aren't those that the director was shown.
export mutation publish(edit db: State, edit tx: Tx, seen: Seen<List<Placing>>) {
  caller = access.writer(tx)
  held = access.open_contest(db, caller, :run_contest)
  current = placings(db, caller, db.contest_number())
  if current.is_empty() { fail calls.invalid("There are no results to publish yet.") }
  if current.first_where(placing => placing.total is none) is some(waiting) {
    fail calls.invalid(
      "{waiting.entry.title} hasn't been scored. If it won't be danced, withdraw it first."
    )
  }

  seen.check_unchanged(current)
  db.contests.put(db.contest_number(), Contest { ..held, is_published: true })
}
