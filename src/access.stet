// Who may see and do what. Queries and mutations get their rows from these functions, and don't
// test the user themselves.
import calls
import time { Date }
import server/backend { Tx, User }
import server/private_rows
import ./roles
import ./roles { Role }
import ./state { Contest, Routine, State }

pub type Action = see_contest | see_ages | enter_routines | keep_roster | run_contest

table may(role: Role, action: Action) -> Bool {
  :waiting  | _                            => false
  _         | :see_contest                 => true
  :director | _                            => true
  :teacher  | :see_ages or :enter_routines => true
  _         | _                            => false
}

// Someone without a role may do nothing.
claim every action: Action { not may(:waiting, action) }

table refusal(action: Action) -> Str {
  :see_contest    => "You've joined. The director will give you a role soon."
  :see_ages       => "Only teachers and the director can see the roster."
  :enter_routines => "Only teachers and the director can enter or change a routine."
  :keep_roster    => "Only the director can change the roster."
  :run_contest    => "Only the director can do that."
}

// Who is asking. Only this module can make one.
pub check Caller { pub readonly id: Text, pub readonly role: Role }

pub fn reader(user: User) -> Caller { Caller { id: user.id, role: roles.with_rank(user.role) } }

// A mutation goes by its transaction, as `State.rules` does, so a proof can tell that they agree.
pub fn writer(tx: Tx) -> Caller { Caller { id: tx.user_id, role: roles.with_rank(tx.role) } }

pub fn Caller.may(self, action: Action) -> Bool { may(@role, action) }

pub fn Caller.permit(self, action: Action) {
  if not @may(action) { fail calls.forbidden(refusal(action)) }
}

// Returns the contest that's being held, if the caller may do `action`.
pub fn contest(db: State, caller: Caller, action: Action) -> Contest {
  caller.permit(action)
  db.contest() else fail calls.not_found("The contest hasn't been set up yet.")
}

pub fn birth_date(db: State, caller: Caller, dancer_id: Str) -> Date? {
  claim if result is not none { caller.role is :director }

  if not caller.may(:keep_roster) { return none }
  stored = try db.birth_dates.get(dancer_id)
  stored.read(private_rows.read_as(state.office))
}

pub fn routine(db: State, caller: Caller, id: Str) -> Routine {
  caller.permit(:see_contest)
  db.routines.get(id) else fail calls.not_found("That routine has been withdrawn.")
}

pub fn Caller.owns(self, saved: Routine) -> Bool { saved.teacher_id == @id }

pub fn may_change(caller: Caller, saved: Routine) -> Bool {
  caller.may(:enter_routines) and (caller.role is :director or caller.owns(saved))
}

pub fn routine_to_change(db: State, caller: Caller, id: Str) -> Routine {
  saved = routine(db, caller, id)
  if not may_change(caller, saved) {
    fail calls.forbidden("Only its teacher or the director can change that routine.")
  }

  saved
}

pub fn own_routines(db: State, caller: Caller) -> List<(Text, Routine)> {
  db.entered().filter(((_, saved)) => caller.may(:enter_routines) and caller.owns(saved))
}

pub fn own_routine(db: State, caller: Caller, id: Str) -> Routine {
  caller.permit(:enter_routines)
  saved = routine(db, caller, id)
  if not caller.owns(saved) { fail calls.forbidden("That isn't your routine.") }
  saved
}
