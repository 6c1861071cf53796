// The breaks that the director puts in the show. They're moved in running_order.stet.
import calls { Edit, Seen }
import server/backend { Tx }
import ./access
import ./state { Break, BreakMinutes, State, Title }

pub data Details { title: Title, minutes: BreakMinutes }
pub data ListedBreak { key id: Text, details: Details }

// With this, a refusal can say that it's a break that has gone, and not a routine.
pub const id_prefix = "break-"
pub const removed_refusal = "That break has been removed."

pub fn listed(saved: Break) -> ListedBreak {
  ListedBreak { id: saved.id, details: Details { title: saved.title, minutes: saved.minutes } }
}

export mutation add(edit db: State, edit tx: Tx, details: Details) -> Text {
  _ = access.open_contest(db, access.writer(tx), :run_contest)
  (number, id) = (db.contest_number(), "{id_prefix}{tx.new_id()}")
  var plan = db.plan(number)
  plan.breaks.push(Break { id, title: details.title, minutes: details.minutes })
  db.plans.put(number, plan)

  // It's last now, and saving the order keeps it ahead of routines that are entered later.
  db.running_orders.put(number, db.items(number).map(item => item.id))
  id
}

export mutation update(edit db: State, edit tx: Tx, id: Text, change: Edit<Details>) -> Details {
  _ = access.open_contest(db, access.writer(tx), :run_contest)
  var plan = db.plan(db.contest_number())
  at = position(plan.breaks, id)
  details = change.over(listed(plan.breaks[at]).details)
  plan.breaks[at] = Break { id, title: details.title, minutes: details.minutes }
  db.plans.put(db.contest_number(), plan)
  details
}

export mutation remove(edit db: State, edit tx: Tx, seen: Seen<ListedBreak>) {
  _ = access.open_contest(db, access.writer(tx), :run_contest)
  var plan = db.plan(db.contest_number())
  at = position(plan.breaks, seen.value.id)
  seen.check_unchanged(listed(plan.breaks[at]))
  _ = plan.breaks.remove(at)
  db.plans.put(db.contest_number(), plan)
}

fn position(saved: [Break], id: Str) -> Size {
  saved.find_where(pause => pause.id == id) else fail calls.not_found(removed_refusal)
}
