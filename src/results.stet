// Bands and winners. The director and the judges watch them come in, and teachers see them once the
// director has published them.
import calls { Seen }
import time { Date }
import server/backend { Tx, User }
import ../share/awards
import ../share/awards { Contender, Total, wins }
import ../share/styles { Style }
import ./access
import ./access { Caller }
import ./entries
import ./entries { Entry }
import ./roles
import ./state { Contest, State }

// `total` is none until the routine is scored.
pub data Placing { entry: Entry, total: Total?, is_winner: Bool }

// What publishing makes final about a routine, whose score has already locked its cast. The page
// sends these back, and with the casts a large contest wouldn't fit in a request.
pub data Verdict { key id: Text, title: Text, style: Style, total: Total? }

pub data ListedContest { key number: Int, name: Text, date: Date }

// `placings` goes by division, with the best first, and is none while they're kept from the caller.
// `to_publish` is none unless the caller may publish them.
pub data Results {
  contest: ListedContest,
  other_contests: List<ListedContest>,
  is_published: Bool,
  placings: List<Placing>?,
  to_publish: List<Verdict>?,
}

// Whether these are all of a contest's routines, once each, with their own divisions, totals and
// wins.
spec fn are_accurate(db: State, contest_number: Int, shown: [Placing]) -> Bool {
  are_right = every placing in shown {
    id = placing.entry.id
    db.routines.row(id)?.contest == contest_number
      and entries.is_accurate(db, placing.entry)
      and placing.total == db.total_of(id)
      and placing.is_winner == db.has_won(id)
  }

  are_distinct = every j in 0..shown.size {
    every i in 0..j { shown[i].entry.id != shown[j].entry.id }
  }

  are_right and are_distinct and every id: Text {
    if db.routines.row(id)?.contest == contest_number {
      any placing in shown { placing.entry.id == id }
    }
  }
}

// Gives the results of an earlier contest, or else of the one that's being held.
export query of(user: User, db: State, contest_number: Int? = none) -> Results {
  claim if succeeds and db.is_valid() and result.placings is some(shown) {
    are_accurate(db, contest_number else db.contests.size(), shown)
  }

  // A judge and the director always get them, and a teacher does just when they're published.
  claim if db.contests.row(contest_number else db.contests.size()) is some(held) {
    match roles.with_rank(user.role) {
      :waiting => fails
      :teacher => succeeds and (result.placings is not none) == held.is_published
      :judge | :director => succeeds and result.placings is not none
    }
  }

  caller = access.reader(user)
  number = contest_number else db.contest_number()
  held = access.numbered_contest(db, caller, number)
  every_contest = db.contests.all().reversed().map(row => listed(row.key(), row.value()))
  Results {
    contest: listed(number, held),
    other_contests: every_contest.filter(other => other.number != number),
    is_published: held.is_published,
    placings: if access.may_see_totals(caller, held) { placings(db, caller, number) } else { none },
    to_publish: if caller.may(:run_contest) and not held.is_published {
      verdicts(db)
    } else {
      none
    },
  }
}

fn listed(number: Int, contest: Contest) -> ListedContest {
  ListedContest { number, name: contest.name, date: contest.date }
}

pub fn placings(db: State, caller: Caller, contest_number: Int) -> List<Placing> {
  claim if db.is_valid() { are_accurate(db, contest_number, result) }

  entered =
    db.entered_in(contest_number).map(((id, routine)) => entries.entry(db, caller, id, routine))
  field = entered.map(entry => Contender {
    division: entry.division,
    total: db.scores.get(entry.id)?.marks.total(),
  })

  prove if db.is_valid() {
    every i in 0..field.size { wins(field[i], field) == db.has_won(entered[i].id) }
  } by {
    wins_by_the_book(db, contest_number, entered, field)
  }

  ranked(entered, field)
}

// This isn't given the State, so privacy.stet's proof doesn't have to follow the sort.
fn ranked(entered: [Entry], field: [Contender]) -> List<Placing> {
  var found = List.filled_by(entered.size, i => Placing {
    entry: entered[i],
    total: field[i].total,
    is_winner: wins(field[i], field),
  })

  found.sort_by(placing => (placing.entry.division.order(), -(placing.total else -1)))
  found
}

// Given the whole field, `wins` finds just the routines that have won.
proof fn wins_by_the_book(db: State, contest_number: Int, entered: [Entry], field: [Contender]) {
  require field.size == entered.size
  require every i in 0..field.size {
    id = entered[i].id
    db.routines.row(id)?.contest == contest_number
      and field[i].division == db.competes_in(id)
      and field[i].total == db.total_of(id)
  }

  require every j in 0..entered.size {
    every i in 0..j { entered[i].id != entered[j].id }
  }

  require every id: Text {
    if db.routines.row(id)?.contest == contest_number {
      any i in 0..entered.size { entered[i].id == id }
    }
  }

  claim every i in 0..field.size { wins(field[i], field) == db.has_won(entered[i].id) }

  // A routine's rivals are the others in the field that have its division.
  prove every i in 0..field.size { wins(field[i], field) == db.has_won(entered[i].id) } by {
    awards.has_rival(field, i)
    prove every j in 0..field.size {
      db.are_rivals(entered[i].id, entered[j].id)
        == (j != i and field[j].division == field[i].division)
    }
  }
}

fn verdicts(db: State) -> List<Verdict> {
  db.entered().map(((id, routine)) => {
    Verdict {
      id,
      title: routine.title,
      style: routine.style,
      total: db.scores.get(id)?.marks.total(),
    }
  })
}

// This can't be undone, so it's refused if the results aren't those that the director was shown.
export mutation publish(edit db: State, edit tx: Tx, seen: Seen<List<Verdict>>) {
  caller = access.writer(tx)
  held = access.open_contest(db, caller, :run_contest)
  current = verdicts(db)
  if current.is_empty() { fail calls.invalid("There are no results to publish yet.") }
  if current.first_where(verdict => verdict.total is none) is some(waiting) {
    fail calls.invalid(
      "{waiting.title} hasn't been scored. If it won't be danced, withdraw it first."
    )
  }

  seen.check_unchanged(current)
  db.put_contest(caller, Contest { ..held, is_published: true })
}
