// These tests break each rule in rules.stet on purpose. The mutations never do, so nothing else
// would notice if a rule were weakened or removed.
import ./cast_requests { Change, Lineup }
import ./studio

const contest_day = Date { year: 2027, month: 3, day: 20 }
const senior_solo = Division { age_group: :senior, size: :solo }

fn sample_contest() -> Contest {
  Contest {
    name: "Spring Showcase",
    date: contest_day,
    time_zone: "UTC",
    starts_at: contest_day.start_of_day(),
  }
}

fn solo_by(teacher_id: Str, dancer_id: Str) -> Routine {
  Routine {
    contest: 1,
    teacher_id,
    title: "Firefly",
    style: :jazz,
    cast: [Text(dancer_id)],
    known_division: senior_solo,
    shown_division: senior_solo,
  }
}

fn score_by(judge_id: Str) -> Score {
  marks = Marks { technique: 30, performance: 20, choreography: 20 }
  Score { judge_id, division: senior_solo, marks, comment: "" }
}

fn plan_with_lunch() -> Plan {
  Plan { settings: usual_settings, breaks: [Break { id: "lunch", title: "Lunch", minutes: 30 }] }
}

// `put_dancer` only takes the director, and these tests try other people too.
fn set_dancer(edit db: State, id: Str, name: Name, birth_date: Date) {
  db.dancers.put(id, name)
  db.birth_dates.put(id, Private(office, birth_date))
}

// Saves a routine as if a page had sent its cast and the division that was shown.
fn send_cast(edit db: State, id: Str, routine: Routine) {
  if routine.shown_division is some(division) {
    routine_id = if db.routines.has(id) { some(Text(id)) } else { none }
    db.proposals.put(id, Seen.of(Proposal { routine_id, cast: routine.cast, division }))
  }

  db.routines.put(id, routine)
}

// Ann has entered solos for Zoe and Eve, who are 15, and Jo has scored Eve's.
pub fn sample_state() -> State {
  var sample = State {}
  sample.contests.insert(1, sample_contest())
  set_dancer(edit sample, "mia", "Mia", Date { year: 2017, month: 1, day: 1 })
  set_dancer(edit sample, "zoe", "Zoe", Date { year: 2012, month: 1, day: 1 })
  set_dancer(edit sample, "eve", "Eve", Date { year: 2012, month: 1, day: 1 })
  sample.routines.insert("firefly", solo_by("ann", "zoe"))
  sample.routines.insert("swan", solo_by("ann", "eve"))
  sample.scores.insert("swan", score_by("jo"))
  sample
}

// The same, before Jo's score.
fn unscored_state() -> State {
  var early = sample_state()
  early.scores.remove("swan")
  early
}

fn clear_swan(edit db: State) {
  db.scores.remove("swan")
  db.routines.put("swan", Routine { ..solo_by("ann", "eve"), cleared_in: senior_solo })
}

// The sample, once the director has cleared Jo's score.
fn cleared_state() -> State {
  var cleared = sample_state()
  clear_swan(edit cleared)
  cleared
}

// The sample, once Firefly has been withdrawn and the results have been published.
fn published_state() -> State {
  var over = sample_state()
  over.routines.remove("firefly")
  over.contests.put(1, Contest { ..sample_contest(), is_published: true })
  over
}

// The same again, with a second contest in which Ann has entered Moth.
fn second_contest_state() -> State {
  var next = published_state()
  next.contests.insert(2, sample_contest())
  next.routines.insert("moth", Routine { ..solo_by("ann", "zoe"), contest: 2 })
  next
}

// Returns the name of the first rule that the edit breaks, or "" if it's allowed.
fn broken_rule(
  user_id: Str,
  role: Role,
  now: Moment = contest_day.start_of_day(),
  before: State = sample_state(),
  make_edit: fn(edit State),
) -> Text {
  var after = copy before, tx = saved_state.fake_tx(user_id, now, role.rank())
  make_edit(edit after)
  saved_state.run_rules(before, after, edit tx)
  if tx.broken_rule is some(rule) { "{rule.text()}" } else { "" }
}

test "only the director can set someone else's name" {
  expect broken_rule("ann", :teacher, db => db.names.put("ann", "Ann")) == ""
  expect broken_rule("di", :director, db => db.names.put("ann", "Ann")) == ""
  expect broken_rule("bo", each(Role.teacher, :judge), db => db.names.put("ann", "Ann"))
    == "only the director can set someone else's name"
}

test "only the director sets up the contest" {
  renamed = Contest { ..sample_contest(), name: "Gala" }
  expect broken_rule("di", :director, db => db.contests.put(1, renamed)) == ""
  expect broken_rule("ann", each(Role.waiting, :teacher, :judge), db => db.contests.put(1, renamed))
    == "only the director sets up the contest"
  expect broken_rule("ann", :teacher, db => db.running_orders.put(1, ["firefly"]))
    == "only the director sets up the contest"
  expect broken_rule("di", :director, db => db.plans.put(1, plan_with_lunch())) == ""
  expect broken_rule("ann", each(Role.teacher, :judge), db => db.plans.put(1, plan_with_lunch()))
    == "only the director sets up the contest"
}

test "only the director keeps the roster" {
  expect broken_rule("di", :director, db => db.remove_dancer("mia")) == ""
  (role, rule) = (each(Role.teacher, :judge), "only the director keeps the roster")
  expect broken_rule("ann", role, db => db.dancers.put("mia", "Maya")) == rule
  expect broken_rule("ann", role, db => set_dancer(edit db, "mia", "Mia", contest_day)) == rule
}

test "every dancer has a birth date, which goes when they do" {
  rule = "every dancer has a birth date, which goes when they do"
  expect broken_rule("di", :director, db => db.dancers.put("leo", "Leo")) == rule
  expect broken_rule("di", :director, db => db.dancers.remove("mia")) == rule
  expect broken_rule("di", :director, db => db.birth_dates.remove("mia")) == rule
}

test "only its teacher or the director changes a routine" {
  rule = "only its teacher or the director changes a routine"
  expect broken_rule("ann", :teacher, db => send_cast(edit db, "firefly", solo_by("ann", "eve")))
    == ""
  expect broken_rule("di", :director, db => db.routines.remove("firefly")) == ""
  expect broken_rule("ann", :judge, db => db.routines.remove("firefly")) == rule
  expect broken_rule("bo", :teacher, db => db.routines.remove("firefly")) == rule
  expect broken_rule("bo", :teacher, db => db.routines.put("firefly", solo_by("bo", "zoe"))) == rule
  expect broken_rule("bo", :teacher, db => db.routines.put("new", solo_by("ann", "zoe"))) == rule
}

test "a routine stays with the contest and the teacher that it was entered with" {
  rule = "a routine stays with the contest and the teacher that it was entered with"
  (ahead, own) = (Routine { ..solo_by("ann", "zoe"), contest: 2 }, solo_by("di", "zoe"))
  expect broken_rule("di", :director, db => send_cast(edit db, "new", own)) == ""
  expect broken_rule("di", :director, db => db.routines.put("firefly", own)) == rule
  expect broken_rule("di", :director, db => db.routines.put("new", solo_by("ann", "zoe"))) == rule
  expect broken_rule("di", :director, db => db.routines.put("firefly", ahead)) == rule
  expect broken_rule("ann", :teacher, db => db.routines.put(each("firefly", "new"), ahead)) == rule
}

test "only the director enters a routine once scoring has begun" {
  (late, next) = (solo_by("bo", "zoe"), Routine { ..solo_by("bo", "zoe"), contest: 2 })
  expect broken_rule(
    "bo",
    :teacher,
    before: unscored_state(),
    db => send_cast(edit db, "new", late),
  ) == ""
  expect broken_rule(
    "bo",
    :teacher,
    before: second_contest_state(),
    db => send_cast(edit db, "new", next),
  ) == ""
  expect broken_rule("bo", :director, db => send_cast(edit db, "new", late)) == ""
  expect broken_rule(
    "bo",
    :teacher,
    before: each(sample_state(), cleared_state()),
    db => send_cast(edit db, "new", late),
  ) == "only the director enters a routine once scoring has begun"
}

test "a new cast lands in the division that was shown for it" {
  rule = "a new cast lands in the division that was shown for it"
  (id, role) = (each("firefly", "new"), each(Role.teacher, :director))
  junior_solo = Division { age_group: :junior, size: :solo }
  warned = Routine { ..solo_by("ann", "mia"), shown_division: junior_solo }
  expect broken_rule("ann", role, before: unscored_state(), db => send_cast(edit db, id, warned))
    == ""
  unwarned = Routine { ..warned, shown_division: each(some(senior_solo), none) }
  expect broken_rule("ann", role, before: unscored_state(), db => send_cast(edit db, id, unwarned))
    == rule
}

test "a new cast and its division are the ones that a page sent for that routine" {
  rule = "a new cast and its division are the ones that a page sent for that routine"
  (teen_duo, junior_solo) =
    (Division { age_group: :teen, size: :duo_trio }, Division { age_group: :junior, size: :solo })
  duet = Routine { ..solo_by("ann", "mia"), cast: ["mia", "zoe"], shown_division: teen_duo }
  var entered = unscored_state()
  send_cast(edit entered, "duet", duet)

  // The last dancer is dropped, and the division that follows is saved as if it had been shown.
  dropped = Routine { ..duet, cast: ["mia"], shown_division: junior_solo }
  expect broken_rule(
    "ann",
    :teacher,
    before: entered,
    db => db.routines.put(each("duet", "new"), dropped),
  ) == rule
  expect broken_rule("ann", :teacher, before: entered, db => send_cast(edit db, "duet", dropped))
    == ""

  // Nor will it do that a page sent something else, or sent this for another routine.
  fair = Proposal { routine_id: "duet", cast: ["mia"], division: junior_solo }
  sent = each(
    Proposal { ..fair, routine_id: "firefly" },
    Proposal { ..fair, routine_id: none },
    Proposal { ..fair, cast: ["eve"] },
    Proposal { ..fair, division: teen_duo },
  )
  expect broken_rule("ann", :teacher, before: entered, db => {
    db.proposals.put("duet", Seen.of(sent))
    db.routines.put("duet", dropped)
  }) == rule
}

test "a cast may also come in a replacement's list, but only from the director" {
  rule = "a new cast and its division are the ones that a page sent for that routine"
  junior_solo = Division { age_group: :junior, size: :solo }
  fair = Proposal { routine_id: "firefly", cast: ["mia"], division: junior_solo }
  recast = Routine { ..solo_by("ann", "mia"), shown_division: junior_solo }
  expect broken_rule("di", :director, db => send_list(edit db, fair, recast)) == ""
  expect broken_rule("ann", :teacher, db => send_list(edit db, fair, recast)) == rule

  sent: Proposal? = each(
    none,
    some(Proposal { ..fair, routine_id: "swan" }),
    some(Proposal { ..fair, cast: ["eve"] }),
    some(Proposal { ..fair, division: senior_solo }),
  )
  expect broken_rule("di", :director, db => send_list(edit db, sent, recast)) == rule
}

// Saves Firefly as if a page had sent a replacement's list, with this proposal for it.
fn send_list(edit db: State, proposal: Proposal?, routine: Routine) {
  lineup = Lineup { id: "firefly", cast: ["zoe"], division: senior_solo }
  changes: List<Change> = [Change { lineup, proposal }]
  db.replacements.put(1, Seen.of(Replacement { absent_id: "zoe", stand_in_id: "mia", changes }))
  db.routines.put("firefly", routine)
}

test "a routine that was saved with no record of what was shown can still be renamed" {
  var earlier = sample_state()
  routine = Routine { ..solo_by("ann", "zoe"), shown_division: none }
  earlier.routines.put("firefly", routine)
  renamed = Routine { ..routine, title: "Moth" }
  expect broken_rule("ann", :teacher, before: earlier, db => db.routines.put("firefly", renamed))
    == ""
}

test "a running order lists its own contest's routines and breaks" {
  (next, rule) =
    (second_contest_state(), "a running order lists its own contest's routines and breaks")
  expect broken_rule("di", :director, before: next, db => db.running_orders.put(2, ["moth"])) == ""
  expect broken_rule("di", :director, before: next, db => {
    db.plans.put(2, plan_with_lunch())
    db.running_orders.put(2, ["lunch", "moth"])
  }) == ""

  stray: Text = each("swan", "lunch", "nothing")
  expect broken_rule("di", :director, before: next, db => db.running_orders.put(2, ["moth", stray]))
    == rule
}

test "everyone in a cast is on the roster" {
  rule = "everyone in a cast is on the roster"
  expect broken_rule(
    "ann",
    :teacher,
    before: unscored_state(),
    db => db.routines.put("new", solo_by("ann", "leo")),
  ) == rule
  expect broken_rule("di", :director, db => db.remove_dancer("zoe")) == rule
}

test "a judge scores other people's routines, and only they can correct that" {
  rule = "a judge scores other people's routines, and only they can correct that"
  corrected = Score { ..score_by("jo"), comment: "Lovely" }
  expect broken_rule("jo", :judge, db => db.scores.put(each("firefly", "swan"), corrected)) == ""
  expect broken_rule("jo", each(Role.teacher, :director), db => db.scores.put("swan", corrected))
    == rule
  expect broken_rule("kim", :judge, db => db.scores.put("swan", score_by("kim"))) == rule
  expect broken_rule("kim", :judge, db => db.scores.put("firefly", score_by("jo"))) == rule
  expect broken_rule("ann", :judge, db => db.scores.put("firefly", score_by("ann"))) == rule
}

test "nobody both competes and judges" {
  (rule, own) = ("nobody both competes and judges", solo_by("jo", "zoe"))
  expect broken_rule("jo", :director, db => send_cast(edit db, "new", own)) == rule

  // An earlier release could have saved this, and it doesn't stop other changes.
  var mixed = sample_state()
  mixed.routines.insert("own", own)
  given = Score { ..score_by("jo"), comment: "Lovely" }
  expect broken_rule(
    "jo",
    :judge,
    before: mixed,
    db => db.scores.put(each("firefly", "swan"), given),
  ) == rule
  expect broken_rule("kim", :judge, before: mixed, db => db.scores.put("own", score_by("kim")))
    == ""
  expect broken_rule("jo", :teacher, before: mixed, db => db.routines.put("own", Routine {
    ..own,
    title: "Moth",
  })) == ""

  expect rows_agree(mixed)
}

test "nothing is scored before the day" {
  night_before = contest_day.start_of_day() - 1s
  expect broken_rule(
    "jo",
    :judge,
    now: night_before,
    db => db.scores.put("firefly", score_by("jo")),
  ) == "nothing is scored before the day"
}

test "only the director clears a score" {
  rule = "only the director clears a score"
  expect broken_rule("di", :director, db => clear_swan(edit db)) == ""
  expect broken_rule("ann", :teacher, db => clear_swan(edit db)) == rule
  expect broken_rule(each("jo", "kim"), :judge, db => db.scores.remove("swan")) == rule
  pretend = Routine { ..solo_by("ann", "zoe"), cleared_in: senior_solo }
  expect broken_rule(
    "ann",
    each(Role.teacher, :director),
    db => db.routines.put("firefly", pretend),
  ) == rule
}

const lock_rule = "a routine that was scored keeps its cast and its division"

test "a routine whose score was cleared stays locked, and only the director withdraws it" {
  (cleared, teen_solo) = (cleared_state(), Division { age_group: :teen, size: :solo })
  expect broken_rule("kim", :judge, before: cleared, db => db.scores.put("swan", score_by("kim")))
    == ""
  expect broken_rule("di", :director, before: cleared, db => db.routines.remove("swan")) == ""
  expect broken_rule("ann", :teacher, before: cleared, db => db.routines.remove("swan"))
    == lock_rule
  moved = Score { ..score_by("kim"), division: teen_solo }
  expect broken_rule("kim", :judge, before: cleared, db => db.scores.put("swan", moved))
    == lock_rule
  changed =
    each(solo_by("ann", "eve"), Routine { ..solo_by("ann", "zoe"), cleared_in: senior_solo })
  expect broken_rule("di", :director, before: cleared, db => send_cast(edit db, "swan", changed))
    == lock_rule
}

test "a routine that was scored keeps its cast and its division" {
  rule = lock_rule
  moved = Score { ..score_by("jo"), division: Division { age_group: :teen, size: :solo } }
  expect broken_rule("di", :director, db => send_cast(edit db, "swan", solo_by("ann", "zoe")))
    == rule
  expect broken_rule("di", :director, db => db.routines.remove("swan")) == rule
  expect broken_rule("jo", :judge, db => db.scores.put("swan", moved)) == rule
  expect broken_rule("di", :director, db => db.scores.remove("swan")) == rule
}

test "a routine that was scored keeps its length" {
  (before, length) = (each(sample_state(), cleared_state()), Length { seconds: 90 })
  firefly = Routine { ..solo_by("ann", "zoe"), length }
  swan = before.routines.get("swan") else panic("it's entered")
  role = each(Role.teacher, :director)
  expect broken_rule("ann", role, before: before, db => db.routines.put("firefly", firefly)) == ""
  expect broken_rule("ann", role, before: before, db => db.routines.put("swan", Routine {
    ..swan,
    length,
  })) == "a routine that was scored keeps its length"
}

// The contest, correctly moved to the next day and to Tokyo.
fn moved_contests() -> (Contest, Contest) {
  (held, next_day) = (sample_contest(), Date { ..contest_day, day: 21 })
  postponed = Contest { ..held, date: next_day, starts_at: next_day.start_of_day() }
  (postponed, Contest { ..held, time_zone: "Asia/Tokyo", starts_at: held.starts_at - 9h })
}

test "a contest starts when its date begins in its time zone" {
  unscored = unscored_state()
  (postponed, in_tokyo) = moved_contests()
  moved = each(postponed, in_tokyo)
  expect broken_rule("di", :director, before: unscored, db => db.contests.put(1, moved)) == ""

  wrong = each(
    Contest { ..moved, starts_at: contest_day.start_of_day() },
    Contest { ..sample_contest(), starts_at: moved.starts_at },
    Contest { ..moved, time_zone: "Mars/Olympus" },
  )
  expect broken_rule("di", :director, before: unscored, db => db.contests.put(1, wrong))
    == "a contest starts when its date begins in its time zone"
}

test "the date and the time zone are fixed once scoring begins" {
  (postponed, in_tokyo) = moved_contests()
  moved = each(postponed, in_tokyo, Contest { ..sample_contest(), time_zone: "Europe/London" })
  expect broken_rule(
    "di",
    :director,
    before: each(sample_state(), cleared_state()),
    db => db.contests.put(1, moved),
  ) == "the date and the time zone are fixed once scoring begins"
}

test "a routine is scored in its cast's division" {
  rule = "a routine is scored in its cast's division"
  too_young = Score { ..score_by("jo"), division: Division { age_group: :teen, size: :solo } }
  younger = Date { year: 2013, month: 1, day: 1 }
  expect broken_rule("jo", :judge, db => db.scores.put("firefly", too_young)) == rule
  expect broken_rule(
    "di",
    :director,
    before: each(sample_state(), cleared_state()),
    db => set_dancer(edit db, "eve", "Eve", younger),
  ) == rule
  expect broken_rule("di", :director, db => set_dancer(edit db, "zoe", "Zoe", younger)) == ""
}

test "results are published once all are in" {
  published = Contest { ..sample_contest(), is_published: true }
  expect broken_rule("di", :director, db => db.contests.put(1, published))
    == "results are published once all are in"
}

test "published results are final" {
  (over, rule) = (published_state(), "published results are final")
  corrected = Score { ..score_by("jo"), comment: "Lovely" }
  retitled = Routine { ..solo_by("ann", "eve"), title: "Moth" }
  expect broken_rule("jo", :judge, before: over, db => db.scores.put("swan", corrected)) == rule
  expect broken_rule("di", :director, before: over, db => clear_swan(edit db)) == rule
  expect broken_rule("di", :director, before: over, db => db.plans.put(1, plan_with_lunch()))
    == rule
  expect broken_rule(
    "ann",
    :director,
    before: over,
    db => send_cast(edit db, each("swan", "new"), retitled),
  ) == rule
  expect broken_rule("di", :director, before: over, db => db.running_orders.put(1, ["swan"]))
    == rule
  expect broken_rule("di", :director, before: over, db => db.contests.put(1, sample_contest()))
    == rule
}

test "one contest is held at a time" {
  expect broken_rule("di", :director, db => db.contests.put(2, sample_contest()))
    == "one contest is held at a time"
}

fn agrees_after(take rows: State, make_edit: fn(edit State)) -> Bool {
  make_edit(edit rows)
  rows_agree(rows)
}

test "a release starts on rows that agree, even if the roster has moved on since a contest" {
  expect rows_agree(
    each(State {}, sample_state(), cleared_state(), published_state(), second_contest_state())
  )
  expect agrees_after(second_contest_state(), db => db.remove_dancer("eve"))
  expect agrees_after(second_contest_state(), db => set_dancer(edit db, "eve", "Eve", contest_day))
}

test "a release doesn't start on rows that disagree" {
  expect not agrees_after(sample_state(), db => db.contests.insert(each(0, 2, 3), sample_contest()))
  expect not agrees_after(sample_state(), db => db.contests.remove(1))
  expect not agrees_after(sample_state(), db => db.remove_dancer("zoe"))
  expect not agrees_after(sample_state(), db => set_dancer(edit db, "eve", "Eve", contest_day))
  expect not agrees_after(cleared_state(), db => set_dancer(edit db, "eve", "Eve", contest_day))
  expect not agrees_after(sample_state(), db => db.routines.remove("swan"))
  expect not agrees_after(published_state(), db => db.scores.remove("swan"))
}

test "the rows are all tested when there was no contest before, as at a start" {
  var orphans = sample_state()
  orphans.contests.remove(1)
  expect broken_rule("di", :director, before: orphans, _ => {})
    == "the saved contests, casts and scores agree"
}

test "routines with no length, in a contest with no plan, are timed by the defaults" {
  var earlier = State {}
  earlier.contests.insert(1, sample_contest())
  earlier.routines.insert("1", solo_by("ann", "dee"))
  earlier.routines.insert("2", solo_by("ann", "eli"))
  earlier.routines.insert("3", Routine { ..solo_by("ann", "dee"), cast: ["dee", "eli"] })
  earlier.routines.insert("4", solo_by("ann", "jun"))
  expect earlier.timetable(1).map(slot => studio.exact_time(slot.begins)).join(" ")
    == "10:00:00 10:04:00 10:12:00 10:16:00"
}
