// The contest's name and date, which the director sets.
import calls { Edit }
import text_search
import time { Date }
import tzdata
import server/backend { Now, Tx, User }
import ./access
import ./state { Contest, Name, State }

pub data Details { name: Name, date: Date, time_zone: Text? }

// `days_to_go` is 0 on the day itself, and negative after it. `entry_refusal` says why the caller
// can't enter a routine now, if their role would otherwise let them.
pub data Overview { details: Details, days_to_go: Int, is_published: Bool, entry_refusal: Text? }

// A date that's further off than this is a slip of the finger.
const max_days_ahead = 2 * 366

fn details_of(contest: Contest) -> Details {
  Details { name: contest.name, date: contest.date, time_zone: contest.time_zone }
}

// The date in the studio's time zone.
pub fn today(contest: Contest, now: Moment) -> Date {
  zone = tzdata.load(contest.time_zone) else panic("only a known time zone is saved")
  zone.to_local(now).date
}

// Gives none until the director has set up a contest, and to someone who has no role yet.
export query overview(user: User, db: State, now: Now) -> Overview? {
  caller = access.reader(user)
  if not caller.may(:see_contest) { return none }
  contest = try db.contest()
  days_to_go = time.days_between(today(contest, now), contest.date)
  Overview {
    details: details_of(contest),
    days_to_go,
    is_published: contest.is_published,
    entry_refusal: if caller.may(:enter_routines) and not contest.is_published {
      access.entry_refusal(db, caller).map(reason => Text(reason))
    } else {
      none
    },
  }
}

// Gives none if it's time to set up a new contest.
export query details(user: User, db: State) -> Details? {
  access.reader(user).permit(:run_contest)
  held = try db.contest()
  if held.is_published { none } else { details_of(held) }
}

export query time_zones(user: User, search: Text) -> List<Text> {
  access.reader(user).permit(:run_contest)
  wanted = search.replace(" ", "_")
  var found = tzdata.names().filter(name => text_search.contains(name, wanted))
  found.truncate(20)
  found
}

// Sets up the first contest, or the next. It starts with the same roster and no routines.
export mutation create(edit db: State, edit tx: Tx, details: Details) {
  claim if succeeds { db.contests.row(db.contests.size())?.date == details.date }

  caller = access.writer(tx)
  caller.permit(:run_contest)
  if db.contest() is some(held) and not held.is_published {
    fail calls.invalid("{held.name} is already set up, and its results aren't published yet.")
  }

  contest = contest_from(details)
  check_date(contest, tx.now)
  db.add_contest(caller, contest)
}

export mutation update(edit db: State, edit tx: Tx, change: Edit<Details>) -> Details {
  caller = access.writer(tx)
  saved = access.open_contest(db, caller, :run_contest)
  details = change.over(details_of(saved))
  has_begun = db.has_scoring_begun(db.contest_number())
  contest = if has_begun { renamed(saved, details) } else { contest_from(details) }
  if contest.date != saved.date { check_date(contest, tx.now) }
  db.put_contest(caller, contest)
  details_of(contest)
}

// Once scoring has begun, only the name can change.
fn renamed(saved: Contest, details: Details) -> Contest {
  if details.date != saved.date {
    fail calls.invalid("Scoring has begun, so the date can't change.", field: "date")
  }

  if details.time_zone != saved.time_zone {
    fail calls.invalid("Scoring has begun, so the time zone can't change.", field: "time_zone")
  }

  Contest { ..saved, name: details.name }
}

fn contest_from(details: Details) -> Contest {
  time_zone = details.time_zone else ""
  zone = tzdata.load(time_zone)
    else fail calls.invalid("Choose the studio's time zone.", field: "time_zone")

  starts_at = zone.start_of_day(details.date)
  Contest { name: details.name, date: details.date, time_zone, starts_at }
}

fn check_date(contest: Contest, now: Moment) {
  days_ahead = time.days_between(today(contest, now), contest.date)
  if days_ahead < 0 {
    fail calls.invalid("That date has already passed.", field: "date")
  }

  if days_ahead > max_days_ahead {
    fail calls.invalid("Choose a date in the next two years.", field: "date")
  }
}
