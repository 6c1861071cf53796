// Proves that no query's reply or refusal depends on a birth date, an age or a score that its
// caller may not see. Each proof asks two servers that differ in only those. Nothing calls this
// code, so add a proof here with each new query.
import time { Date }
import server/backend { Now, User }
import ../share/ages { Age, age_on }
import ../share/awards { Marks }
import ../share/divisions { Division }
import ./access
import ./access { Caller }
import ./account
import ./contest
import ./dancers
import ./entries
import ./moves
import ./replacements
import ./results
import ./roles
import ./roles { Role }
import ./running_order
import ./scoring
import ./state { Comment, Routine, Score, State }

// ## What's hidden

// Whether two states agree in all that this person may know. It doesn't ask access.stet, or a
// mistake there would change the rule along with the code.
spec fn look_alike(a: State, b: State, user_id: Str, role: Role) -> Bool {
  role is not :director
    and identical(a.names, b.names)
    and identical(a.contests, b.contests)
    and identical(a.dancers, b.dancers)
    and identical(a.routines, b.routines)
    and identical(a.running_orders, b.running_orders)
    and identical(a.plans, b.plans)
    and (role is not :teacher or every id: Text { age_in(a, id) == age_in(b, id) })
    and (every id: Text { division_in(a, id) == division_in(b, id) })
    and (every id: Text { a.scores.row(id)?.division == b.scores.row(id)?.division })
    and (every id: Text {
      if may_know_total(a, role, id) { a.total_of(id) == b.total_of(id) }
    })
    and (every id: Text {
      if may_know_card(a, user_id, role, id) { identical(a.scores.row(id), b.scores.row(id)) }
    })
}

spec fn age_in(db: State, dancer_id: Str) -> Age? {
  age_on(try db.contests.row(db.contests.size())?.date, try db.born(dancer_id))
}

spec fn division_in(db: State, id: Str) -> Division? {
  if db.scores.row(id) is some(score) { return score.division }
  routine = try db.routines.row(id)
  if routine.cleared_in is some(division) { return division }
  db.due_division(db.contests.size(), routine.cast)
}

spec fn may_know_total(db: State, role: Role, id: Str) -> Bool {
  role is :teacher
    and db.routines.row(id) is some(routine)
    and db.contests.row(routine.contest)?.is_published == true
}

spec fn may_know_card(db: State, user_id: Str, role: Role, id: Str) -> Bool {
  role is :judge or (may_know_total(db, role, id) and db.routines.row(id)?.teacher_id == user_id)
}

// If `look_alike` asked too much, the proofs below would say nothing. So these two show that it
// allows the secrets to differ.
pub fn birthday_is_hidden(
  db: State,
  director: Caller,
  viewer: Caller,
  id: Str,
  born: Date,
) -> ProofOnly<Bool> {
  proved require director.role is :director and viewer.role is not :director
  claim result

  (some(held), some(name)) = (db.contest(), db.dancers.get(id)) else return proof_only(true)
  if db.age_of(id) != age_on(held.date, born) { return proof_only(true) }
  var other = copy db

  // allow(lost-edit): This is only compared.
  other.put_dancer(director, id, name, born)
  other.dancers = copy db.dancers  // The rows are the same, but `identical` would see the edit.
  prove every dancer_id: Text { age_in(db, dancer_id) == age_in(other, dancer_id) }
  prove every routine_id: Text {
    division_in(db, routine_id) == division_in(other, routine_id)
  } by {
    if db.routines.row(routine_id) is some(routine) { same_division(db, other, routine.cast) }
  }

  proof_only(look_alike(db, other, viewer.id, viewer.role))
}

pub fn card_is_hidden(
  db: State,
  viewer: Caller,
  id: Str,
  marks: Marks,
  comment: Comment,
) -> ProofOnly<Bool> {
  proved require viewer.role is :teacher | :waiting
  claim result

  (some(routine), some(score)) =
    (db.routines.get(id), db.scores.get(id)) else return proof_only(true)
  if db.is_published(routine.contest)
      and (viewer.owns(routine) or marks.total() != score.marks.total()) {
    return proof_only(true)
  }

  var other = copy db

  // allow(lost-edit): This is only compared.
  other.scores.put(id, Score { ..score, marks, comment })
  proof_only(look_alike(db, other, viewer.id, viewer.role))
}

// ## The queries

type Answer<T, E> = replied(T) | refused(E)

fn answer<T, E>(db: State, ask: fn(State) -> T fails E) -> Answer<T, E> {
  :replied(ask(db) catch refusal { return :refused(refusal) })
}

fn agree<T, E>(a: State, b: State, ask: fn(State) -> T fails E) -> ProofOnly<Bool> {
  (first, second) = (answer(a, ask), answer(b, ask))
  proof_only(identical(first, second))
}

pub fn roster_agrees(a: State, b: State, user: User) -> ProofOnly<Bool> fails nothing {
  proved require look_alike(a, b, user.id, roles.with_rank(user.role))
  claim result

  agree(a, b, db => dancers.list(user, db))
}

pub fn entries_agree(a: State, b: State, user: User) -> ProofOnly<Bool> fails nothing {
  proved require look_alike(a, b, user.id, roles.with_rank(user.role))
  claim result

  proof same_entries(a, b, access.reader(user))
  proof same_order(a, b)
  agree(a, b, db => entries.list(user, db))
}

pub fn timetable_agrees(a: State, b: State, user: User) -> ProofOnly<Bool> fails nothing {
  proved require look_alike(a, b, user.id, roles.with_rank(user.role))
  claim result

  proof same_entries(a, b, access.reader(user))
  proof same_timetable(a, b, a.contests.size())
  agree(a, b, db => running_order.current(user, db))
}

pub fn routine_agrees(a: State, b: State, user: User, id: Text) -> ProofOnly<Bool> fails nothing {
  proved require look_alike(a, b, user.id, roles.with_rank(user.role))
  claim result

  caller = access.reader(user)
  proof same_entries(a, b, caller)
  proof same_roster(a, b, caller)
  proof same_divisions(a, b, caller)
  if a.routines.get(id) is some(routine) {
    proof same_rivals(a, b, caller, id, routine)
    proof same_timetable(a, b, routine.contest)
  }

  proof same_score(a, b, caller, id)
  agree(a, b, db => entries.one(user, db, id))
}

pub fn results_agree(a: State, b: State, user: User, number: Int?) -> ProofOnly<Bool>
    fails nothing {
  proved require look_alike(a, b, user.id, roles.with_rank(user.role))
  claim result

  caller = access.reader(user)
  proof same_entries(a, b, caller)
  prove every id: Text {
    if caller.role is :judge or may_know_total(a, caller.role, id) {
      a.scores.row(id)?.marks.total() == b.scores.row(id)?.marks.total()
    }
  }

  asked = number else a.contest_number()
  if caller.role is :judge or (caller.role is :teacher and a.is_published(asked)) {
    (first, second) = (results.placings(a, caller, asked), results.placings(b, caller, asked))
    prove identical(first, second)
  }

  agree(a, b, db => results.of(user, db, number))
}

pub fn panel_agrees(a: State, b: State, user: User, now: Now) -> ProofOnly<Bool> fails nothing {
  proved require look_alike(a, b, user.id, roles.with_rank(user.role))
  claim result

  proof same_entries(a, b, access.reader(user))
  proof same_order(a, b)
  proof same_timetable(a, b, a.contests.size())
  agree(a, b, db => scoring.panel(user, db, now))
}

pub fn notices_agree(a: State, b: State, user: User) -> ProofOnly<Bool> fails nothing {
  proved require look_alike(a, b, user.id, roles.with_rank(user.role))
  claim result

  proof same_divisions(a, b, access.reader(user))
  agree(a, b, db => moves.unseen(user, db))
}

pub fn birth_preview_agrees(
  a: State,
  b: State,
  user: User,
  id: Text,
  date: Date?,
) -> ProofOnly<Bool> fails nothing {
  proved require look_alike(a, b, user.id, roles.with_rank(user.role))
  claim result

  agree(a, b, db => moves.if_born_on(user, db, id, date))
}

pub fn date_preview_agrees(a: State, b: State, user: User, date: Date?) -> ProofOnly<Bool>
    fails nothing {
  proved require look_alike(a, b, user.id, roles.with_rank(user.role))
  claim result

  agree(a, b, db => moves.if_held_on(user, db, date))
}

pub fn replacement_preview_agrees(
  a: State,
  b: State,
  user: User,
  absent_id: Text,
  stand_in_id: Text,
) -> ProofOnly<Bool> fails nothing {
  proved require look_alike(a, b, user.id, roles.with_rank(user.role))
  claim result

  agree(a, b, db => replacements.preview(user, db, absent_id, stand_in_id))
}

pub fn overview_agrees(a: State, b: State, user: User, now: Now) -> ProofOnly<Bool> fails nothing {
  proved require look_alike(a, b, user.id, roles.with_rank(user.role))
  claim result

  agree(a, b, db => contest.overview(user, db, now))
}

pub fn details_agree(a: State, b: State, user: User) -> ProofOnly<Bool> fails nothing {
  proved require look_alike(a, b, user.id, roles.with_rank(user.role))
  claim result

  agree(a, b, db => contest.details(user, db))
}

pub fn account_agrees(a: State, b: State, user: User) -> ProofOnly<Bool> fails nothing {
  proved require look_alike(a, b, user.id, roles.with_rank(user.role))
  claim result

  agree(a, b, db => account.me(user, db))
}

// ## Lemmas

proof fn same_entries(a: State, b: State, caller: Caller) {
  require look_alike(a, b, caller.id, caller.role)
  claim every id: Text {
    if a.routines.row(id) is some(routine) {
      if entries.entry(a, caller, id, routine) returns first {
        if entries.entry(b, caller, id, routine) returns second { identical(first, second) }
      }
    }
  }
}

proof fn same_order(a: State, b: State) {
  require identical(
    (a.contests, a.routines, a.running_orders),
    (b.contests, b.routines, b.running_orders),
  )
  claim if a.routines_in_order() returns first {
    if b.routines_in_order() returns second { identical(first, second) }
  }
}

proof fn same_timetable(a: State, b: State, number: Int) {
  require identical(
    (a.routines, a.running_orders, a.plans),
    (b.routines, b.running_orders, b.plans),
  )
  claim if a.timetable(number) returns first {
    if b.timetable(number) returns second { identical(first, second) }
  }
}

proof fn same_roster(a: State, b: State, caller: Caller) {
  require look_alike(a, b, caller.id, caller.role)
  claim if dancers.everyone(a, caller) returns first {
    if dancers.everyone(b, caller) returns second { identical(first, second) }
  }
}

proof fn same_score(a: State, b: State, caller: Caller, id: Str) {
  require look_alike(a, b, caller.id, caller.role)
  claim if access.score(a, caller, id) returns first {
    if access.score(b, caller, id) returns second { identical(first, second) }
  }
}

proof fn same_rivals(a: State, b: State, caller: Caller, id: Str, routine: Routine) {
  require look_alike(a, b, caller.id, caller.role) and identical(a.routines.row(id), some(routine))
  claim if entries.rivals(a, caller, id, routine) returns first {
    if entries.rivals(b, caller, id, routine) returns second { identical(first, second) }
  }

  same_entries(a, b, caller)
  same_divisions(a, b, caller)
}

proof fn same_divisions(a: State, b: State, caller: Caller) {
  require look_alike(a, b, caller.id, caller.role)
  claim every id: Text {
    if a.routines.row(id) is some(routine) {
      if a.division_of(id, routine) returns first {
        if b.division_of(id, routine) returns second { identical(first, second) }
      }
    }
  }
}

proof fn same_division(a: State, b: State, cast: [Text]) {
  require identical(a.contests, b.contests)
  require every id: Text { age_in(a, id) == age_in(b, id) }
  claim a.due_division(a.contests.size(), cast) == b.due_division(b.contests.size(), cast)
}
