// Who may see and do what. Queries and mutations get their rows from these functions, and don't
// test the user themselves.
import calls { CallError }
import server/backend { Tx, User }
import ./roles
import ./roles { Role }
import ./state { Contest, Routine, Score, State }

pub type Action =
  | see_contest
  | see_ages
  | enter_routines
  | keep_roster
  | run_contest
  | score
  | follow_scores

table may(role: Role, action: Action) -> Bool {
  :waiting  | _                            => false
  _         | :see_contest                 => true
  :judge    | :score or :follow_scores     => true
  _         | :score                       => false
  :director | _                            => true
  :teacher  | :see_ages or :enter_routines => true
  _         | _                            => false
}

// Someone without a role may do nothing.
claim every action: Action { not may(:waiting, action) }

table refusal(action: Action) -> Str {
  :see_contest    => "You've joined. The director will give you a role soon."
  :see_ages       => "Only teachers and the director can see the roster."
  :enter_routines => "Only teachers and the director can enter or change a routine."
  :keep_roster    => "Only the director can change the roster."
  :score          => "Only a judge can score."
  :follow_scores  => "The results haven't been published yet."
  :run_contest    => "Only the director can do that."
}

// Who is asking. Only this module can make one.
pub check Caller { pub readonly id: Text, pub readonly role: Role }

pub fn reader(user: User) -> Caller { Caller { id: user.id, role: roles.with_rank(user.role) } }

// A mutation goes by its transaction, as `State.rules` does, so a proof can tell that they agree.
pub fn writer(tx: Tx) -> Caller { Caller { id: tx.user_id, role: roles.with_rank(tx.role) } }

pub fn Caller.may(self, action: Action) -> Bool { may(@role, action) }

pub fn Caller.permit(self, action: Action) {
  if not @may(action) { fail calls.forbidden(refusal(action)) }
}

// Returns the contest that's being held, if the caller may do `action`.
pub fn contest(db: State, caller: Caller, action: Action) -> Contest {
  caller.permit(action)
  db.contest() else fail calls.not_found("The contest hasn't been set up yet.")
}

pub fn numbered_contest(db: State, caller: Caller, number: Int) -> Contest {
  caller.permit(:see_contest)
  db.contests.get(number) else fail calls.not_found("That contest hasn't been set up yet.")
}

const final_refusal = "The results have been published, so nothing in that contest can change."

// Returns the contest that's being held, for a change to it or to what's in it.
pub fn open_contest(db: State, caller: Caller, action: Action) -> Contest {
  held = contest(db, caller, action)
  if held.is_published { fail calls.invalid(final_refusal) }
  held
}

// Says why someone whose role may enter routines can't enter one now, or gives none if they can.
pub fn entry_refusal(db: State, caller: Caller) -> Str? {
  number = db.contest_number()
  if not db.has_scoring_begun(number) { return none }
  if caller.role is not :director {
    return "Entries have closed, because scoring has begun. Ask the director."
  }

  if db.has_score_in(number, caller.id) {
    return "You can't enter a routine, because you've given a score in this contest."
  }

  none
}

pub fn permit_entry(db: State, caller: Caller) {
  _ = open_contest(db, caller, :enter_routines)
  if entry_refusal(db, caller) is some(reason) { fail calls.forbidden(reason) }
}

pub fn routine(db: State, caller: Caller, id: Str) -> Routine {
  caller.permit(:see_contest)
  db.routines.get(id) else fail calls.not_found("That routine has been withdrawn.")
}

// For a place in the running order, which is only for the contest that's being held.
pub fn current_routine(db: State, caller: Caller, id: Str) -> Routine {
  saved = routine(db, caller, id)
  if saved.contest != db.contest_number() {
    fail calls.invalid("That routine was in an earlier contest.")
  }

  saved
}

pub fn Caller.owns(self, saved: Routine) -> Bool { saved.teacher_id == @id }

// The next three say why the caller can't do something to a routine, or give none if they can. Its
// screen and the mutations both go by them, so a button is offered just when it would work.
pub fn change_refusal(db: State, caller: Caller, saved: Routine) -> CallError? {
  if not (caller.may(:enter_routines) and (caller.role is :director or caller.owns(saved))) {
    return calls.forbidden("Only its teacher or the director can change that routine.")
  }

  if db.is_published(saved.contest) { return calls.invalid(final_refusal) }
  none
}

pub fn recast_refusal(db: State, caller: Caller, id: Str, saved: Routine) -> CallError? {
  if change_refusal(db, caller, saved) is some(reason) { return reason }
  lock = db.lock_on(id, saved) else return none
  if not lock.is_cleared { return calls.invalid(scored_refusal) }
  calls.invalid("That routine's score was cleared, but its cast is still locked.")
}

pub fn withdrawal_refusal(db: State, caller: Caller, id: Str, saved: Routine) -> CallError? {
  if change_refusal(db, caller, saved) is some(reason) { return reason }
  lock = db.lock_on(id, saved) else return none
  if not lock.is_cleared { return calls.invalid(scored_refusal) }
  if caller.role is :director { return none }
  calls.forbidden("That routine's score was cleared, so only the director can withdraw it.")
}

const scored_refusal =
  "That routine has been scored, so its cast is locked and it can't be withdrawn."

pub fn routine_to_change(db: State, caller: Caller, id: Str) -> Routine {
  saved = routine(db, caller, id)
  if change_refusal(db, caller, saved) is some(reason) { fail reason }
  saved
}

pub fn routine_to_recast(db: State, caller: Caller, id: Str) -> Routine {
  saved = routine(db, caller, id)
  if recast_refusal(db, caller, id, saved) is some(reason) { fail reason }
  saved
}

pub fn routine_to_withdraw(db: State, caller: Caller, id: Str) -> Routine {
  saved = routine(db, caller, id)
  if withdrawal_refusal(db, caller, id, saved) is some(reason) { fail reason }
  saved
}

// The dancers whom the caller may replace in all their routines at once.
pub fn replaceable_dancers(db: State, caller: Caller) -> Set<Text> {
  if not caller.may(:run_contest) or db.is_published(db.contest_number()) { return Set<Text>() }
  Set.of(db.entered().flat_map(((_, saved)) => copy saved.cast))
}

pub fn own_routines(db: State, caller: Caller) -> List<(Text, Routine)> {
  if db.is_published(db.contest_number()) { return [] }
  db.entered().filter(((_, saved)) => caller.may(:enter_routines) and caller.owns(saved))
}

pub fn own_routine(db: State, caller: Caller, id: Str) -> Routine {
  saved = routine_to_change(db, caller, id)
  if not caller.owns(saved) { fail calls.forbidden("That isn't your routine.") }
  saved
}

pub fn may_see_totals(caller: Caller, held: Contest) -> Bool {
  claim if result and caller.role is :teacher { held.is_published }

  caller.may(:follow_scores) or (caller.may(:see_contest) and held.is_published)
}

// A whole score has the judge's marks and comment.
pub fn score(db: State, caller: Caller, routine_id: Str) -> Score? {
  claim if result is not none and caller.role is not :judge | :director {
    db.routines.row(routine_id) is some(own)
      and own.teacher_id == caller.id
      and db.is_published(own.contest)
  }

  saved = try db.routines.get(routine_id)
  is_returned =
    caller.may(:enter_routines) and caller.owns(saved) and db.is_published(saved.contest)
  if caller.may(:follow_scores) or is_returned { db.scores.get(routine_id) } else { none }
}

// Says why a judge can't score anything in a contest that's open, or gives none if they can.
pub fn judging_refusal(db: State, caller: Caller, contest_number: Int) -> Str? {
  if db.has_routine_in(contest_number, caller.id) {
    return "You can't score, because you have a routine in this contest."
  }

  none
}

// Says why a judge can't score this routine or correct its score, or gives none if they can.
pub fn scoring_refusal(db: State, caller: Caller, id: Str, now: Moment) -> Str? {
  saved = db.routines.get(id) else return "That routine has been withdrawn."
  held = db.contests.get(saved.contest) else panic("a routine is entered in a contest")
  if held.is_published { return final_refusal }
  if judging_refusal(db, caller, saved.contest) is some(reason) { return reason }
  if now < held.starts_at { return "Scoring opens on the contest date." }
  if db.scores.get(id) is some(given) and given.judge_id != caller.id {
    return "Another judge has scored this routine."
  }

  none
}

pub fn routine_to_score(db: State, caller: Caller, id: Str, now: Moment) -> Routine {
  caller.permit(:score)
  saved = routine(db, caller, id)
  if scoring_refusal(db, caller, id, now) is some(reason) { fail calls.forbidden(reason) }
  saved
}

pub fn routine_to_clear(db: State, caller: Caller, id: Str) -> Routine {
  caller.permit(:run_contest)
  routine_to_change(db, caller, id)
}
