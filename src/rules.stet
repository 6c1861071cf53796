// The rules that every change has to follow, whichever mutation makes it. If one is broken, nothing
// is saved. `stet prove` also shows that no mutation breaks one that has a `proved require`.
part of state

pub State is saved_state.Stored {
  keeps_members = true
  keeps_jobs = true
  staff_role = Role.director.rank()

  fn rules(before: State, after: State, edit tx: saved_state.Tx) {
    // A new table won't compile until it's listed here.
    State { names, contests, dancers, birth_dates } = after
    is_director = roles.with_rank(tx.role) is :director

    only_own_name = names.all_changes(before.names, (member_id, _, _) => member_id == tx.user_id)
    tx.guard_rule("only the director can set someone else's name", only_own_name or is_director)

    kept_contests = tx.keeps_rule(
      "only the director sets up the contest",
      contests.all_changes(before.contests, (_, _, _) => is_director),
    )
    proved require kept_contests

    kept_roster = tx.keeps_rule(
      "only the director keeps the roster",
      dancers.all_changes(before.dancers, (_, _, _) => is_director)
        and birth_dates.all_changes(before.birth_dates, (_, _, _) => is_director),
    )
    proved require kept_roster
  }

  // These are true of all the rows, and a new release tests them on the rows that it starts with.
  fn invariants(before: State, after: State, edit checks: saved_state.Checks) {
    State { dancers, birth_dates, .. } = after

    kept_pairs = checks.keeps_rule(
      "every dancer has a birth date, which goes when they do",
      dancers.all_changes(before.dancers, (id, _, _) => dancers.has(id) == birth_dates.has(id))
        and birth_dates.all_changes(
          before.birth_dates,
          (id, _, _) => dancers.has(id) == birth_dates.has(id),
        ),
    )
    proved require kept_pairs
  }
}
