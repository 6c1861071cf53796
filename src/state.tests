// These tests break each rule in rules.stet on purpose. The mutations never do, so nothing else
// would notice if a rule were weakened or removed.

const contest_day = Date { year: 2027, month: 3, day: 20 }
const senior_solo = Division { age_group: :senior, size: :solo }

fn sample_contest() -> Contest {
  Contest {
    name: "Spring Showcase",
    date: contest_day,
    time_zone: "UTC",
    starts_at: contest_day.start_of_day(),
  }
}

fn solo_by(teacher_id: Str, dancer_id: Str) -> Routine {
  Routine {
    contest: 1,
    teacher_id,
    title: "Firefly",
    style: :jazz,
    cast: [Text(dancer_id)],
    known_division: senior_solo,
  }
}

// Ann has entered a solo for Zoe.
fn sample_state() -> State {
  var sample = State {}
  sample.contests.insert(1, sample_contest())
  sample.put_dancer("mia", "Mia", Date { year: 2017, month: 1, day: 1 })
  sample.put_dancer("zoe", "Zoe", Date { year: 2012, month: 1, day: 1 })
  sample.put_dancer("eve", "Eve", Date { year: 2012, month: 1, day: 1 })
  sample.routines.insert("firefly", solo_by("ann", "zoe"))
  sample
}

// Returns the name of the first rule that the edit breaks, or "" if it's allowed.
fn broken_rule(user_id: Str, role: Role, make_edit: fn(edit State)) -> Text {
  before = sample_state()
  var after = copy before, tx = saved_state.fake_tx(user_id, Moment.epoch(), role.rank())
  make_edit(edit after)
  saved_state.run_rules(before, after, edit tx)
  if tx.broken_rule is some(rule) { "{rule.text()}" } else { "" }
}

test "only the director can set someone else's name" {
  expect broken_rule("ann", :teacher, db => db.names.put("ann", "Ann")) == ""
  expect broken_rule("di", :director, db => db.names.put("ann", "Ann")) == ""
  expect broken_rule("bo", each(Role.teacher, :judge), db => db.names.put("ann", "Ann"))
    == "only the director can set someone else's name"
}

test "only the director sets up the contest" {
  renamed = Contest { ..sample_contest(), name: "Gala" }
  expect broken_rule("di", :director, db => db.contests.put(1, renamed)) == ""
  expect broken_rule("ann", each(Role.waiting, :teacher, :judge), db => db.contests.put(1, renamed))
    == "only the director sets up the contest"
  expect broken_rule("ann", :teacher, db => db.running_orders.put(1, ["firefly"]))
    == "only the director sets up the contest"
}

test "only the director keeps the roster" {
  expect broken_rule("di", :director, db => db.remove_dancer("mia")) == ""
  (role, rule) = (each(Role.teacher, :judge), "only the director keeps the roster")
  expect broken_rule("ann", role, db => db.dancers.put("mia", "Maya")) == rule
  expect broken_rule("ann", role, db => db.put_dancer("mia", "Mia", contest_day)) == rule
}

test "every dancer has a birth date, which goes when they do" {
  rule = "every dancer has a birth date, which goes when they do"
  expect broken_rule("di", :director, db => db.dancers.put("leo", "Leo")) == rule
  expect broken_rule("di", :director, db => db.dancers.remove("mia")) == rule
  expect broken_rule("di", :director, db => db.birth_dates.remove("mia")) == rule
}

test "only its teacher or the director changes a routine" {
  rule = "only its teacher or the director changes a routine"
  expect broken_rule("ann", :teacher, db => db.routines.put("firefly", solo_by("ann", "mia"))) == ""
  expect broken_rule("di", :director, db => db.routines.remove("firefly")) == ""
  expect broken_rule("ann", :judge, db => db.routines.remove("firefly")) == rule
  expect broken_rule("bo", :teacher, db => db.routines.remove("firefly")) == rule
  expect broken_rule("bo", :teacher, db => db.routines.put("firefly", solo_by("bo", "zoe"))) == rule
  expect broken_rule("bo", :teacher, db => db.routines.put("new", solo_by("ann", "zoe"))) == rule
}

test "everyone in a cast is on the roster" {
  rule = "everyone in a cast is on the roster"
  expect broken_rule("ann", :teacher, db => db.routines.put("new", solo_by("ann", "leo"))) == rule
  expect broken_rule("di", :director, db => db.remove_dancer("zoe")) == rule
}
