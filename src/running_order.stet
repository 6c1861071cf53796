// The order in which the routines and breaks go on stage, and their times. The director sets both.
import calls { Edit }
import server/backend { Tx, User }
import ../share/divisions { AgeGroup }
import ../share/timetable { Item, Settings, Slot, Stage }
import ./access
import ./access { Caller }
import ./breaks
import ./breaks { ListedBreak }
import ./entries
import ./entries { Entry }
import ./roles
import ./state { Routine, State }

pub type Billing = routine(Entry) | pause(ListedBreak)

pub data Row { key id: Text, slot: Slot, billing: Billing }
pub data Timetable { settings: Settings, rows: List<Row> }

// The page draws the running order, the call sheets and its advice on a cast from this.
export query current(user: User, db: State) -> Timetable {
  claim succeeds == (roles.with_rank(user.role) is not :waiting)
  claim if succeeds {
    db.is_timetable(db.contests.size(), result.rows.map(row => row.slot))
  }

  claim if succeeds {
    identical(result.rows.map(row => row.slot), db.timetable(db.contests.size()))
  }

  caller = access.reader(user)
  caller.permit(:see_contest)
  slots = db.timetable(db.contest_number())
  rows = slots.map(slot => Row { id: slot.item.id, slot, billing: billing(db, caller, slot.item) })
  prove identical(rows.map(row => row.slot), slots)
  Timetable { settings: db.plan(db.contest_number()).settings, rows }
}

fn billing(db: State, caller: Caller, item: Item) -> Billing {
  if item.is_break {
    plan = db.plan(db.contest_number())
    saved = plan.breaks.first_where(pause => pause.id == item.id) else panic("it's in the plan")
    return :pause(breaks.listed(saved))
  }

  routine = db.routines.get(item.id) else panic("it's entered")
  :routine(entries.entry(db, caller, item.id, routine))
}

export mutation set_timing(edit db: State, edit tx: Tx, change: Edit<Settings>) -> Settings {
  _ = access.open_contest(db, access.writer(tx), :run_contest)
  var plan = db.plan(db.contest_number())
  settings = change.over(plan.settings)
  plan.settings = settings
  db.plans.put(db.contest_number(), plan)
  settings
}

// Puts a routine or a break just before another, or last if there's none.
export mutation move(edit db: State, edit tx: Tx, id: Text, before: Text?) {
  caller = access.writer(tx)
  _ = access.open_contest(db, caller, :run_contest)
  check_in_show(db, caller, id)
  if before == id { return }
  if before is some(next_id) { check_in_show(db, caller, next_id) }

  number = db.contest_number()
  var order = db.items(number).map(item => item.id).filter(other => other != id)

  // The rule on running orders needs this.
  prove every other in order {
    db.routines.row(other)?.contest == number or db.has_break(number, other)
  }

  order.insert(order.find_where(other => other == before) else order.size, id)
  db.running_orders.put(number, order)
}

fn check_in_show(db: State, caller: Caller, id: Str) {
  if db.has_break(db.contest_number(), id) { return }
  if id.starts_with(breaks.id_prefix) { fail calls.not_found(breaks.removed_refusal) }
  _ = access.current_routine(db, caller, id)
}

export mutation arrange(edit db: State, edit tx: Tx) {
  _ = access.open_contest(db, access.writer(tx), :run_contest)
  (number, entered) = (db.contest_number(), db.entered())
  acts = db.items(number).map(item => Act { item, entrant: entrant(db, entered, item.id) })
  order = arranged(db.plan(number).settings, acts)

  // The rule on running orders needs this.
  prove every act in order { db.is_in_show(number, act.item) }
  db.running_orders.put(number, order.map(act => act.item.id))
}

// A break has no entrant.
data Act { item: Item, entrant: Entrant? }
data Entrant { age_group: AgeGroup, entry_number: Int, is_locked: Bool }

fn entrant(db: State, entered: [(Text, Routine)], id: Str) -> Entrant? {
  entry_number = try entered.find_where(row => row.0 == id)
  routine = entered[entry_number].1
  Entrant {
    age_group: db.division_of(id, routine).age_group,
    entry_number,
    is_locked: db.is_locked(id, routine),
  }
}

fn arranged(settings: Settings, acts: [Act]) -> List<Act> {
  claim is_permutation(result, acts)

  // Breaks stay where they are, and so does everything up to a routine that was scored.
  claim every i in 0..acts.size {
    if acts[i].entrant is none { identical(result[i], acts[i]) }
  }

  claim every j in 0..acts.size {
    if acts[j].entrant?.is_locked == true {
      every i in 0..j + 1 { identical(result[i], acts[i]) }
    }
  }

  last_locked: Int = acts.find_last_where(act => act.entrant?.is_locked == true) else -1
  var order: List<Act> = acts
  var stage = Stage(settings)
  for at in 0..acts.size {
    invariant order.size == acts.size and is_permutation(order, acts)
    invariant every i in 0..acts.size {
      if i <= last_locked or acts[i].entrant is none { identical(order[i], acts[i]) }
    }

    if at > last_locked and order[at].entrant is not none {
      next = next_up(stage, order, at)
      order.swap(at, next)
    }

    stage.put_on(order[at].item)
  }

  order
}

// Finds the routine that should go next, among those from `first` on: the youngest, then the one
// that could begin soonest, then the largest, and then the earliest entered.
fn next_up(stage: Stage, acts: [Act], first: Size) -> Int {
  claim result == first or (first <= result < acts.size and acts[result].entrant is not none)

  var best: Int = first
  var best_rank: (Int, Int, Int, Int)? = none
  for at in first..acts.size {
    invariant best == first or (first <= best < acts.size and acts[best].entrant is not none)

    item = acts[at].item
    candidate = acts[at].entrant else continue
    rank =
      (Int(candidate.age_group), stage.soonest(item), -Int(item.cast.size), candidate.entry_number)
    if best_rank is some(to_beat) and to_beat < rank { continue }
    best = at
    best_rank = rank
  }

  best
}
