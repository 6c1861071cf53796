// The studio's roster. The director keeps it, and teachers choose their casts from it.
import calls { Edit, Seen }
import time { Date }
import server/backend { Tx, User }
import ../share/ages { Age, age_on }
import ../share/dancer_names { name_key }
import ./access
import ./contest
import ./state { Contest, Name, State }

// `age` is on the contest date.
pub data Dancer { key id: Text, name: Name, age: Age }

pub data Details { name: Name, birth_date: Date }

// Only the director is sent `details`, or may replace a dancer.
pub data ListedDancer { dancer: Dancer, details: Details?, may_replace: Bool }

// This is a children's contest, so a date that makes someone older than this has the wrong year.
const oldest_believable = 21

fn dancer(db: State, id: Str) -> Dancer? {
  Dancer { id, name: try db.dancers.get(id), age: try db.age_of(id) }
}

// This is empty for someone who may not see ages.
pub fn everyone(db: State, caller: access.Caller) -> List<Dancer> {
  if not caller.may(:see_ages) { return [] }

  // The proofs in privacy.stet can follow a secret through `map`, but not through `filter_map`.
  db.dancers.all().keys().map(id => dancer(db, id)).filter_map(found => copy found)
}

fn details_of(db: State, caller: access.Caller, id: Str) -> Details? {
  Details { name: try db.dancers.get(id), birth_date: try db.birth_date(caller, id) }
}

export query list(user: User, db: State) -> List<ListedDancer> {
  caller = access.reader(user)
  _ = access.contest(db, caller, :see_ages)
  replaceable = access.replaceable_dancers(db, caller)
  everyone(db, caller).map(it => ListedDancer {
    dancer: it,
    details: details_of(db, caller, it.id),
    may_replace: replaceable.has(it.id),
  })
}

export mutation add(edit db: State, edit tx: Tx, details: Details) -> Text {
  claim if succeeds { db.born(result) == details.birth_date }

  caller = access.writer(tx)
  held = access.contest(db, caller, :keep_roster)
  check_new(taken_names(db), held, details, tx.now)
  id = tx.new_id()
  db.add_dancer(caller, id, details.name, details.birth_date)
  id
}

export mutation update(edit db: State, edit tx: Tx, id: Text, change: Edit<Details>) -> Details {
  claim if succeeds { db.born(id) == result.birth_date }

  caller = access.writer(tx)
  held = access.contest(db, caller, :keep_roster)
  saved = details_of(db, caller, id) else fail calls.not_found("That dancer has been removed.")
  details = change.over(saved)
  if name_key(details.name) != name_key(saved.name) { check_name(taken_names(db), details.name) }

  if details.birth_date != saved.birth_date { check_birth_date(held, details.birth_date, tx.now) }
  db.put_dancer(caller, id, details.name, details.birth_date)
  if db.displaced_by(id) is some((routine_id, routine)) {
    division = db.division_of(routine_id, routine).label()
    fail calls.invalid(
      "{routine.title} has been scored in {division}, and that date would move it. You can correct it once the results are published.",
      field: "birth_date",
    )
  }

  details
}

export mutation remove(edit db: State, edit tx: Tx, seen: Seen<Dancer>) {
  access.writer(tx).permit(:keep_roster)
  saved = dancer(db, seen.value.id) else return
  seen.check_unchanged(saved)
  if db.routines_with(saved.id).first() is some((_, routine)) {
    fail calls.invalid(
      "{saved.name} is in the cast of {routine.title}, so they have to stay on the roster."
    )
  }

  db.remove_dancer(saved.id)
}

pub fn check_new(taken: Set<Text>, held: Contest, details: Details, now: Moment) {
  check_name(taken, details.name)
  check_birth_date(held, details.birth_date, now)
}

// The key of each name on the roster.
pub fn taken_names(db: State) -> Set<Text> {
  Set.of(db.dancers.all().values().map(name => name_key(name)))
}

// Teachers choose by name, so two dancers can't share one.
fn check_name(taken: Set<Text>, name: Str) {
  if taken.has(name_key(name)) {
    fail calls.invalid(
      "{name} is already on the roster. If this is someone else, add an initial.",
      field: "name",
    )
  }
}

fn check_birth_date(held: Contest, birth_date: Date, now: Moment) {
  today = contest.today(held, now)
  if birth_date > today {
    fail calls.invalid("That birth date is in the future.", field: "birth_date")
  }

  if age_on(today, birth_date) > oldest_believable {
    fail calls.invalid(
      "That would make them over {oldest_believable}. Check the year.",
      field: "birth_date",
    )
  }
}
