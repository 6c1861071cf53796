// The rules that every change has to follow, whichever mutation makes it. If one is broken, nothing
// is saved. `stet prove` also shows that no mutation breaks one that has a `proved require`.
//
// `State.rules` names them, and the functions below it follow in the same order, under the same
// headings. In their `all_changes`, a row is none before it's added and after it's removed.
part of state

pub State is saved_state.Stored {
  keeps_members = true
  keeps_jobs = true
  staff_role = Role.director.rank()

  fn rules(before: State, after: State, edit tx: saved_state.Tx) {
    // A new table won't compile until it's listed here. Give it a rule below.
    State {
      names,
      contests: _,
      dancers: _,
      birth_dates: _,
      routines: _,
      proposals: _,
      replacements: _,
      running_orders: _,
      plans: _,
      scores: _,
    } = after

    role = roles.with_rank(tx.role)

    // ## Who may change what

    only_own_name = names.all_changes(before.names, (member_id, _, _) => member_id == tx.user_id)
    tx.guard_rule(
      "only the director can set someone else's name",
      only_own_name or role is :director,
    )

    kept_contests = tx.keeps_rule(
      "only the director sets up the contest",
      role is :director or leaves_contests(before, after),
    )
    proved require kept_contests

    kept_roster = tx.keeps_rule(
      "only the director keeps the roster",
      role is :director or leaves_roster(before, after),
    )
    proved require kept_roster

    kept_routines = tx.keeps_rule(
      "only its teacher or the director changes a routine",
      role is :director or changes_own_routines(before, after, role, tx.user_id),
    )
    proved require kept_routines

    // ## Entries

    kept_entries = tx.keeps_rule(
      "a routine stays with the contest and the teacher that it was entered with",
      keeps_entries(before, after, tx.user_id),
    )
    proved require kept_entries

    kept_closing = tx.keeps_rule(
      "only the director enters a routine once scoring has begun",
      role is :director or enters_before_scoring(before, after),
    )
    proved require kept_closing

    // ## Casts

    tx.guard_rule("everyone in a cast is on the roster", casts_from_roster(before, after))

    kept_warnings = tx.keeps_rule(
      "a new cast lands in the division that was shown for it",
      casts_fit_shown_divisions(before, after),
    )
    proved require kept_warnings

    kept_proposals = tx.keeps_rule(
      "a new cast and its division are the ones that a page sent for that routine",
      casts_come_from_pages(before, after, role),
    )
    proved require kept_proposals

    // ## The running order

    kept_orders = tx.keeps_rule(
      "a running order lists its own contest's routines and breaks",
      orders_own_items(before, after),
    )
    proved require kept_orders

    // ## Who scores and clears

    kept_judges = tx.keeps_rule(
      "a judge scores other people's routines, and only they can correct that",
      scores_as_judge(before, after, role, tx.user_id),
    )
    proved require kept_judges

    kept_sides =
      tx.keeps_rule("nobody both competes and judges", keeps_to_one_side(before, after, tx.user_id))
    proved require kept_sides

    kept_clearing =
      tx.keeps_rule("only the director clears a score", clears_as_director(before, after, role))
    proved require kept_clearing

    // ## The day

    kept_starts = tx.keeps_rule(
      "a contest starts when its date begins in its time zone",
      starts_with_its_day(before, after),
    )
    proved require kept_starts

    kept_dates = tx.keeps_rule(
      "the date and the time zone are fixed once scoring begins",
      keeps_scored_dates(before, after),
    )
    proved require kept_dates

    kept_day =
      tx.keeps_rule("nothing is scored before the day", scores_in_time(before, after, tx.now))
    proved require kept_day

    // ## What a score locks

    kept_casts = tx.keeps_rule(
      "a routine that was scored keeps its cast and its division",
      keeps_what_was_scored(before, after, role),
    )
    proved require kept_casts

    kept_lengths = tx.keeps_rule(
      "a routine that was scored keeps its length",
      keeps_scored_lengths(before, after),
    )
    proved require kept_lengths

    tx.guard_rule("a routine is scored in its cast's division", scores_fit_ages(before, after))

    // ## Publishing

    kept_results =
      tx.keeps_rule("published results are final", keeps_what_was_published(before, after))
    proved require kept_results

    tx.guard_rule("results are published once all are in", publishes_in_full(before, after))
    tx.guard_rule("one contest is held at a time", changes_only_latest_contest(before, after))

    // ## What follows from them all

    // No mutation leaves the rows invalid, even without the guards above.
    if not tx.skips_proof {
      proved require if before.is_valid() { after.holds_one_contest() }
      proved require if before.is_valid() { after.has_whole_casts() }
      proved require if before.is_valid() { after.has_fitting_scores() }
      proved require if before.is_valid() { after.has_fitting_locks() }

      // Together, the rules keep the day fair, whether a routine, a birth date or the date changes.
      proved require if before.is_valid() and after.is_valid() {
        moves_nothing_scored(before, after)
      }

      proved require if before.is_valid() { makes_no_judge_a_rival(before, after) }
    }
  }

  // These are true of all the rows, and a new release tests them on the rows that it starts with.
  fn invariants(before: State, after: State, edit checks: saved_state.Checks) {
    State { dancers, birth_dates, .. } = after

    kept_pairs = checks.keeps_rule(
      "every dancer has a birth date, which goes when they do",
      dancers.all_changes(before.dancers, (id, _, _) => dancers.has(id) == birth_dates.has(id))
        and birth_dates.all_changes(
          before.birth_dates,
          (id, _, _) => dancers.has(id) == birth_dates.has(id),
        ),
    )
    proved require kept_pairs

    // `before` is empty when a release starts, so this walks the rows only then.
    stored_rows_agree = before.contests.size() > 0 or rows_agree(after)
    checks.guard_rule("the saved contests, casts and scores agree", stored_rows_agree)

    // The prover can't work out from `have_passed` that the rows agree, so this line assumes it.
    // That leaves the guard above trusted: without it everything would still be proved, but a
    // release could start on invalid rows, of which the claims that ask `is_valid` say nothing.
    // Only state.tests checks that it's there.
    proved require if before.is_valid() and checks.have_passed() and stored_rows_agree {
      after.is_valid()
    }
  }
}

// ## Who may change what

fn leaves_contests(before: State, after: State) -> Bool {
  after.contests.all_changes(before.contests, (_, _, _) => false)
    and after.running_orders.all_changes(before.running_orders, (_, _, _) => false)
    and after.plans.all_changes(before.plans, (_, _, _) => false)
}

fn leaves_roster(before: State, after: State) -> Bool {
  after.dancers.all_changes(before.dancers, (_, _, _) => false)
    and after.birth_dates.all_changes(before.birth_dates, (_, _, _) => false)
}

fn changes_own_routines(before: State, after: State, role: Role, user_id: Str) -> Bool {
  after.routines.all_changes(before.routines, (_, was, now) => {
    role is :teacher
      and (was is none or was?.teacher_id == user_id)
      and (now is none or now?.teacher_id == user_id)
  })
}

// ## Entries

// This binds the director too. A routine's teacher is who may read its comments, and may not score
// it.
fn keeps_entries(before: State, after: State, user_id: Str) -> Bool {
  after.routines.all_changes(before.routines, (_, was, now) => match (was, now) {
    (none, some(new)) => new.teacher_id == user_id and new.contest == after.contest_number()
    (some(saved), some(new)) => new.teacher_id == saved.teacher_id and new.contest == saved.contest
    (_, none) => true
  })
}

fn enters_before_scoring(before: State, after: State) -> Bool {
  after.routines.all_changes(before.routines, (_, was, now) => match (was, now) {
    (none, some(new)) => not before.has_scoring_begun(new.contest)
    _ => true
  })
}

// ## Casts

fn casts_from_roster(before: State, after: State) -> Bool {
  casts_known_dancers = after.routines.all_new_values(
    before.routines,
    routine => routine.cast,
    cast => cast.all(id => after.dancers.has(id)),
  )

  removes_idle_dancers = after.dancers.all_changes(before.dancers, (id, _, name) => {
    name is not none or after.routines_with(id).is_empty()
  })

  casts_known_dancers and removes_idle_dancers
}

// A cast never moves unwarned, and that takes two rules. This one says that the routine's
// `shown_division` is where its new cast really lands.
fn casts_fit_shown_divisions(before: State, after: State) -> Bool {
  after.routines.all_new_values(
    before.routines,
    routine => (routine.cast, routine.shown_division),
    ((cast, shown)) => shown is not none and after.division_for(cast) == shown,
  )
}

// This one says that a page sent both. Otherwise a mutation could work out the division for itself
// and save that as what was shown. Only the director's page can send casts in a replacement's list.
fn casts_come_from_pages(before: State, after: State, role: Role) -> Bool {
  after.routines.all_changes(before.routines, (id, was, now) => {
    new = now else return true
    if was?.cast == new.cast and was?.shown_division == new.shown_division { return true }
    routine_id = if was is none { none } else { some(Text(id)) }
    made = Proposal { routine_id, cast: new.cast, division: new.shown_division else return false }
    if after.proposals.get(id)?.value == made { return true }
    is_listed = after.replacements.read(new.contest, sent => {
      sent.value.changes.any(change => change.proposal == made)
    })

    role is :director and was is not none and is_listed == true
  })
}

// ## The running order

// One that's withdrawn or removed later stays in the saved order, where it's skipped.
fn orders_own_items(before: State, after: State) -> Bool {
  after.running_orders.all_changes(before.running_orders, (number, _, now) => {
    now is some(order)
      and order.all(id => after.routines.get(id)?.contest == number or after.has_break(number, id))
  })
}

// ## Who scores and clears

fn scores_as_judge(before: State, after: State, role: Role, user_id: Str) -> Bool {
  after.scores.all_changes(before.scores, (id, was, now) => {
    now is none
      or (role is :judge
        and (was is none or was?.judge_id == user_id)
        and now?.judge_id == user_id
        and after.routines.get(id)?.teacher_id != user_id)
  })
}

// This isn't an invariant, since the scores that were saved before this rule stand.
fn keeps_to_one_side(before: State, after: State, user_id: Str) -> Bool {
  judges_have_no_routine = after.scores.all_changes(before.scores, (id, _, now) => {
    now is none
      or (after.routines.get(id) is some(routine)
        and not after.has_routine_in(routine.contest, user_id))
  })

  entrants_have_no_score = after.routines.all_changes(
    before.routines,
    (_, was, now) => match (was, now) {
      (none, some(new)) => not before.has_score_in(new.contest, user_id)
      _ => true
    },
  )

  judges_have_no_routine and entrants_have_no_score
}

// Nor can anyone say that a score was cleared if it wasn't, which would close the entries.
fn clears_as_director(before: State, after: State, role: Role) -> Bool {
  removes_scores =
    after.scores.all_changes(before.scores, (_, _, now) => now is not none or role is :director)
  marks_routines = after.routines.all_changes(before.routines, (id, was, now) => {
    now?.cleared_in is none
      or now?.cleared_in == was?.cleared_in
      or (now?.cleared_in == before.scores.get(id)?.division and not after.scores.has(id))
  })

  removes_scores and marks_routines
}

// ## The day

// This isn't an invariant, since a later release may have newer data about the time zone.
fn starts_with_its_day(before: State, after: State) -> Bool {
  after.contests.all_new_values(
    before.contests,
    contest => (contest.date, contest.time_zone, contest.starts_at),
    ((date, time_zone, starts_at)) => tzdata.load(time_zone)?.start_of_day(date) == starts_at,
  )
}

fn keeps_scored_dates(before: State, after: State) -> Bool {
  after.contests.all_changes(before.contests, (number, was, now) => {
    was is none
      or (now?.date, now?.time_zone, now?.starts_at) == (was?.date, was?.time_zone, was?.starts_at)
      or not after.has_scoring_begun(number)
  })
}

fn scores_in_time(before: State, after: State, now: Moment) -> Bool {
  after.scores.all_changes(before.scores, (id, _, score) => {
    score is none
      or (after.routines.get(id) is some(routine)
        and after.contests.get(routine.contest) is some(contest)
        and contest.starts_at <= now)
  })
}

// ## What a score locks

// This doesn't ask `State.lock_on`, or a mistake there would change the rule along with the code.
fn keeps_what_was_scored(before: State, after: State, role: Role) -> Bool {
  keeps_casts = after.routines.all_changes(before.routines, (id, was, now) => {
    saved = was else return true
    if before.scores.has(id) or after.scores.has(id) { return now?.cast == saved.cast }
    if saved.cleared_in is none { return true }
    if now is none { return role is :director }
    now?.cast == saved.cast and now?.cleared_in == saved.cleared_in
  })

  keeps_divisions = after.scores.all_changes(before.scores, (id, was, now) => match (was, now) {
    (some(saved), some(new)) => new.division == saved.division
    (some(saved), none) => after.routines.get(id)?.cleared_in == saved.division
    (none, _) => before.routines.get(id)?.cleared_in is none
      or before.routines.get(id)?.cleared_in == now?.division
  })

  keeps_casts and keeps_divisions
}

fn keeps_scored_lengths(before: State, after: State) -> Bool {
  after.routines.all_changes(before.routines, (id, was, now) => {
    (some(saved), some(new)) = (was, now) else return true
    new.length == saved.length or (not before.scores.has(id) and saved.cleared_in is none)
  })
}

// A score and a cast's ages could be made to disagree by saving either of them.
fn scores_fit_ages(before: State, after: State) -> Bool {
  scores_fit = after.scores.all_changes(before.scores, (id, _, score) => {
    score is none
      or (after.routines.get(id) is some(routine)
        and score?.division == after.division_for(routine.cast))
  })

  ages_fit = after.birth_dates.all_changes(before.birth_dates, (dancer_id, _, _) => {
    after.displaced_by(dancer_id) is none
  })

  scores_fit and ages_fit
}

// ## Publishing

fn keeps_what_was_published(before: State, after: State) -> Bool {
  keeps_routines = after.routines.all_changes(before.routines, (_, was, now) => {
    not is_final(before, was) and not is_final(before, now)
  })

  keeps_routines
    and after.scores.all_changes(
      before.scores,
      (id, _, _) => not is_final(before, before.routines.get(id)),
    )
    and after.contests.all_old_rows(before.contests, contest => not contest.is_published)
    and after.running_orders.all_changes(
      before.running_orders,
      (number, _, _) => not before.is_published(number),
    )
    and after.plans.all_changes(before.plans, (number, _, _) => not before.is_published(number))
}

fn is_final(db: State, routine: Routine?) -> Bool {
  routine is some(saved) and db.is_published(saved.contest)
}

fn publishes_in_full(before: State, after: State) -> Bool {
  after.contests.all_changes(before.contests, (number, _, now) => {
    now?.is_published != true or after.entered_in(number).all(((id, _)) => after.scores.has(id))
  })
}

fn changes_only_latest_contest(before: State, after: State) -> Bool {
  after.contests.all_changes(before.contests, (number, _, _) => {
    number == after.contest_number() and (number == 1 or after.is_published(number - 1))
  })
}

// ## The rows that a release starts with

// Once a contest is published, the roster may move on without it.
fn rows_agree(db: State) -> Bool {
  claim if result { db.is_valid() }

  last = db.contest_number()
  are_numbered = db.contests.all().to_list().all(((number, contest)) => {
    1 <= number <= last and (contest.is_published or number == last)
  })

  casts_are_whole = db.routines.all().to_list().all(((id, routine)) => {
    contest = db.contests.get(routine.contest) else return false
    if contest.is_published { db.scores.has(id) } else { db.division_for(routine.cast) is not none }
  })

  scores_fit = db.scores.all().to_list().all(((id, score)) => {
    routine = db.routines.get(id) else return false
    db.is_published(routine.contest) or db.division_for(routine.cast) == score.division
  })

  are_numbered and casts_are_whole and scores_fit and locks_fit(db)
}

fn locks_fit(db: State) -> Bool {
  claim if result { db.has_fitting_locks() }

  db.routines.all().to_list().all(((id, routine)) => {
    routine.cleared_in is none
      or db.scores.has(id)
      or (routine.contest == db.contest_number()
        and db.division_for(routine.cast) == routine.cleared_in)
  })
}
