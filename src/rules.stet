// The rules that every change has to follow, whichever mutation makes it. If one is broken, nothing
// is saved. `stet prove` also shows that no mutation breaks one that has a `proved require`.
part of state

pub State is saved_state.Stored {
  keeps_members = true
  keeps_jobs = true
  staff_role = Role.director.rank()

  fn rules(before: State, after: State, edit tx: saved_state.Tx) {
    // A new table won't compile until it's listed here.
    State { names, contests, dancers, birth_dates, routines, running_orders } = after
    role = roles.with_rank(tx.role)
    is_director = role is :director

    only_own_name = names.all_changes(before.names, (member_id, _, _) => member_id == tx.user_id)
    tx.guard_rule("only the director can set someone else's name", only_own_name or is_director)

    kept_contests = tx.keeps_rule(
      "only the director sets up the contest",
      contests.all_changes(before.contests, (_, _, _) => is_director)
        and running_orders.all_changes(before.running_orders, (_, _, _) => is_director),
    )
    proved require kept_contests

    kept_roster = tx.keeps_rule(
      "only the director keeps the roster",
      dancers.all_changes(before.dancers, (_, _, _) => is_director)
        and birth_dates.all_changes(before.birth_dates, (_, _, _) => is_director),
    )
    proved require kept_roster

    only_own_routines = routines.all_changes(before.routines, (_, old_routine, new_routine) => {
      is_director
        or (role is :teacher
          and is_own(old_routine, tx.user_id)
          and is_own(new_routine, tx.user_id))
    })

    kept_routines =
      tx.keeps_rule("only its teacher or the director changes a routine", only_own_routines)
    proved require kept_routines

    casts_are_on_roster = routines.all_new_values(
      before.routines,
      routine => routine.cast,
      cast => cast.all(id => dancers.has(id)),
    )
      and dancers.all_changes(
        before.dancers,
        (id, _, name) => name is not none or after.routines_with(id).is_empty(),
      )
    tx.guard_rule("everyone in a cast is on the roster", casts_are_on_roster)
  }

  // These are true of all the rows, and a new release tests them on the rows that it starts with.
  fn invariants(before: State, after: State, edit checks: saved_state.Checks) {
    State { dancers, birth_dates, .. } = after

    kept_pairs = checks.keeps_rule(
      "every dancer has a birth date, which goes when they do",
      dancers.all_changes(before.dancers, (id, _, _) => dancers.has(id) == birth_dates.has(id))
        and birth_dates.all_changes(
          before.birth_dates,
          (id, _, _) => dancers.has(id) == birth_dates.has(id),
        ),
    )
    proved require kept_pairs
  }
}

// A routine is none before it's entered, and after it's withdrawn.
fn is_own(routine: Routine?, user_id: Str) -> Bool {
  routine is none or routine?.teacher_id == user_id
}
