// The order in which the routines go on stage, which the director sets.
import server/backend { Tx }
import ../share/divisions { Division }
import ./access
import ./state { State }

// Puts a routine just before another, or last if there's none.
export mutation move(edit db: State, edit tx: Tx, id: Text, before: Text?) {
  caller = access.writer(tx)
  _ = access.open_contest(db, caller, :run_contest)
  _ = access.current_routine(db, caller, id)
  if before == id { return }
  if before is some(next_id) { _ = access.current_routine(db, caller, next_id) }

  var order = db.program().map(((other, _)) => copy other).filter(other => other != id)

  // The rule on running orders needs this.
  prove every other in order { db.routines.row(other)?.contest == db.contest_number() }
  order.insert(order.find_where(other => other == before) else order.size, id)
  db.running_orders.put(db.contest_number(), order)
}

export mutation arrange(edit db: State, edit tx: Tx) {
  _ = access.open_contest(db, access.writer(tx), :run_contest)
  acts = db.entered().map(((id, routine)) => {
    Act { id, division: db.division_of(id, routine), cast: routine.cast }
  })

  db.running_orders.put(db.contest_number(), arranged(acts).map(act => act.id))
}

data Act { id: Text, division: Division, cast: List<Text> }

// The youngest go first, a division at a time. An act waits its turn if one of its dancers has just
// been on, and another of its age group could go instead.
fn arranged(acts: [Act]) -> List<Act> {
  claim is_permutation(result, acts)

  var waiting = acts.sorted_by(act => act.division.order()), order = List<Act>()
  while not waiting.is_empty() {
    invariant is_permutation(order + waiting, acts)

    age_group = waiting[0].division.age_group
    rested = waiting.find_where(act => {
      act.division.age_group == age_group and not shares_a_dancer(act, order.last())
    })

    order.push(waiting.remove(rested else 0))
  }

  order
}

fn shares_a_dancer(act: Act, previous: Act?) -> Bool {
  previous is some(other) and act.cast.any(id => other.cast.has(id))
}
