import calls { Edit, Seen }
import server/access_test { Customer }
import server/scenarios { TestClient, anonymous, wait }
import server/two_worlds
import ../share/awards { Marks }
import ./account { director, joined }
import ./cast_requests { Change, Lineup, Replacement }
import ./contest
import ./dancers
import ./main { play }
import ./moves
import ./pasted_roster
import ./people { invited }
import ./replacements
import ./results
import ./routines
import ./scoring
import ./state { Cast }
import ./studio {
  born, card, cast_of, clearing, day, enter, give_score, judge, open_studio, proposed, publishing,
  recast, replacing, seen_by, set_up_contest, showcase_on, teacher, wait_for_the_day,
}

// This finds each export by itself, and fails if one teacher can change what's another's, or if a
// role can use an export that isn't listed for it below.
test "each route keeps users apart" with scenarios {
  set_time_limit(5m)
  has_scores = each(false, true)
  access_test.run(play_with_contest, name => set_up_users(name, has_scores), [
    :shared("/_calls/account/join"),
    :shared("/_calls/reset/*"),
    :shared("/_calls/contest/overview"),
    :shared("/_calls/dancers/list"),
    :shared("/_calls/entries/*"),
    :shared("/_calls/results/of"),
    :shared("/_calls/running_order/current"),
    :shared_input("/_calls/routines/*", "cast"),
  ])
}

fn play_with_contest(scene: fn()) {
  play(() => {
    _ = set_up_contest()
    wait_for_the_day()
    scene()
  })
}

// Each role is refused everything but what's listed, so an export that's added later is too.
const for_everyone = """
  /_calls/account/* /_calls/reset/* /_calls/session /_calls/sign_out /_calls/contest/overview
  /_calls/entries/list /_calls/moves/unseen
  """

const for_teachers = "/_calls/entries/* /_calls/running_order/current /_calls/results/of /_calls/dancers/list /_calls/routines/* /_calls/moves/acknowledge"

const for_judges = "/_calls/entries/* /_calls/running_order/current /_calls/results/of /_calls/scoring/panel /_calls/scoring/score /_calls/scoring/correct"

// This is called for each of two teachers, on one server. The first one's score would close the
// entries for the second, so if the scores are kept, each makes their entries as a director.
fn set_up_users(name: Str, has_scores: Bool) -> Customer {
  ((user, user_id), office) =
    (invited(name, if has_scores { :director } else { :teacher }), director())
  (panel, newcomer, signed_out) =
    (judge("judge-{name}"), joined("new-{name}"), joined("old-{name}"))
  expect signed_out.post("/_calls/sign_out", "").status() == 204
  (leaver, leaver_id) = invited("left-{name}", :director)
  _ = office.send(Server.pasted_roster.add("dancer-{name}, 2017-01-01\npartner-{name}, 2016-01-01"))
  work_on_routines(user, office, name)
  scored = enter(user, "scored-{name}", "partner-{name}")
  if has_scores {
    office.send(Server.people.set_role(user_id, :teacher))
    give_score(panel, scored, 60)
    office.send(clearing(office, scored))
  }

  // The user is a teacher by now, so the test expects them to be refused this.
  _ = office.send(Server.dancers.add(born("understudy-{name}", "2017-02-01")))
  office.send(replacing(office, "dancer-{name}", "understudy-{name}"))
  office.send(replacing(office, "understudy-{name}", "dancer-{name}"))

  give_score(panel, scored, 80)
  _ = panel.send(Server.scoring.correct(scored, Edit.of(card(80), card(85, "comment-{name}"))))
  if not has_scores {
    office.send(clearing(office, scored))
    office.send(Server.routines.withdraw(seen_by(office, scored)))
  }

  Customer {
    people: [user],
    staff: [copy office, copy panel],
    staff_only: ["/_calls/* except {for_everyone} {for_teachers}"],
    refused: [
      (signed_out, "/_calls/account/me"),
      (newcomer, "/_calls/* except {for_everyone}"),
      (panel, "/_calls/* except {for_everyone} {for_judges}"),
    ],
    leavers: [(leaver, office.new_call(Server.people.set_disabled(leaver_id, true)))],
  }
}

// The test copies these calls, which it couldn't make up by itself.
fn work_on_routines(owner: TestClient, office: TestClient, name: Str) {
  id = enter(owner, "draft-{name}", "dancer-{name}")
  owner.send(recast(owner, id, "dancer-{name} partner-{name}"))
  office.send(recast(office, id, "dancer-{name}"))
  owner.send(Server.moves.acknowledge(Seen.of(copy owner.send(Server.moves.unseen())[0])))
  office.send(recast(office, id, "dancer-{name} partner-{name}"))
  was = routines.Details { title: "draft-{name}", style: :jazz }
  _ = owner.send(Server.routines.update(id, Edit.of(was, routines.Details {
    ..was,
    title: "routine-{name}",
  })))

  owner.send(
    Server.routines.withdraw(seen_by(owner, enter(owner, "spare-{name}", "dancer-{name}")))
  )
}

// Sends the writes that two_worlds can't make up by itself, whether or not they're refused.
fn try_writes(outsider: TestClient, seen: Seen<Lineup>) {
  Lineup { id, cast, division } = seen.value
  _ = outsider.post_call(Server.contest.create(showcase_on("2027-06-01")))
  _ = outsider.post_call(Server.pasted_roster.add("Mia, 2015-04-10"))
  _ = outsider.post_call(
    Server.routines.change_cast(
      seen,
      proposed(Cast.of(cast) else panic("not a cast"), division, routine_id: id),
    )
  )
  was = routines.Details { title: "Firefly", style: :jazz }
  _ = outsider.post_call(Server.routines.update(id, Edit.of(was, routines.Details {
    ..was,
    style: :tap,
  })))

  _ = outsider.post_call(Server.replacements.save(Seen.of(Replacement {
    absent_id: cast[0],
    stand_in_id: cast[cast.size - 1],
    changes: [Change { lineup: seen.value, proposal: none }],
  })))

  _ = outsider.post_call(Server.scoring.score(seen, card(80)))
  _ = outsider.post_call(Server.scoring.correct(id, Edit.of(card(80), card(70))))
  _ = outsider.post_call(Server.scoring.clear(Seen.of(scoring.GivenScore {
    id,
    card: card(80),
    revision: "",
  })))

  _ = outsider.post_call(Server.results.publish(Seen.of([])))
}

// Each test below plays a scene twice, changing only a secret, and fails if any export then sends
// an outsider something different.
test "only the director can tell what someone's email address is" with scenarios {
  set_time_limit(5m)
  two_worlds.run(play, worlds => {
    (office, bo) = (director(), teacher("bo"))
    _ = worlds.secretly_either(
      owner: office,
      outsiders: [bo, anonymous()],
      () => office.post_call(Server.people.invite("Ann", "ann@example.com", :teacher)),
      () => office.post_call(Server.people.invite("Ann", "amy@example.com", :teacher)),
    )
  })
}

test "only the director can tell two birth dates apart that give the same age" with scenarios {
  set_time_limit(5m)
  two_worlds.run(play, worlds => {
    (office, ann, jo) = (set_up_contest(), teacher("ann"), judge("jo"))
    outsiders = [ann, jo, joined("new"), anonymous()]
    _ = worlds.secretly_either(
      owner: office,
      outsiders,
      () => office.post_call(Server.dancers.add(born("Mia", "2016-03-03"))),
      () => office.post_call(Server.dancers.add(born("Mia", "2017-03-02"))),
    )

    // Nor does a teacher learn more by casting her.
    id = enter(ann, "Firefly", "Mia")
    _ = office.send(Server.dancers.add(born("Leo", "2013-01-01")))
    ann.send(recast(ann, id, "Mia Leo"))
    for outsider in outsiders { try_writes(outsider, seen_by(ann, id)) }
  })
}

test "only the director can tell which of a pasted class is older, if it was sorted by birth date"
    with scenarios {
  set_time_limit(5m)
  two_worlds.run(play, worlds => {
    (office, ann, jo) = (set_up_contest(), teacher("ann"), judge("jo"))
    _ = worlds.secretly_either(
      owner: office,
      outsiders: [ann, jo],
      () => office.post_call(Server.pasted_roster.add("Mia, 2015-04-10\nLeo, 2015-11-20")),
      () => office.post_call(Server.pasted_roster.add("Leo, 2015-04-10\nMia, 2015-11-20")),
    )

    id = enter(ann, "Firefly", "Mia")
    for outsider in [ann, jo] { try_writes(outsider, seen_by(ann, id)) }
  })
}

type Stage = postponed | scored | published | followed

// Both dates give the same age on each contest date here, and different ones on June 1.
test "a birthday stays hidden as the contest moves, is scored, is published and is followed"
    with scenarios {
  set_time_limit(10m)
  stage = each(Stage.postponed, :scored, :published, :followed)
  two_worlds.run(play, worlds => {
    (office, ann, jo) = (set_up_contest(), teacher("ann"), judge("jo"))
    _ = worlds.secretly_either(
      owner: office,
      outsiders: [ann, jo],
      () => office.post_call(Server.dancers.add(born("Mia", "2015-04-10"))),
      () => office.post_call(Server.dancers.add(born("Mia", "2015-11-20"))),
    )

    id = enter(ann, "Firefly", "Mia")
    _ = office.send(
      Server.contest.update(Edit.of(showcase_on("2027-03-02"), showcase_on("2027-03-03")))
    )

    // The outsiders' queries are tried with each value in the scene, so this offers them a date
    // that would tell.
    _ = office.post_call(Server.moves.if_held_on(day("2027-06-01")))
    if stage is not :postponed {
      wait(48h)
      give_score(jo, id, 80)
    }

    if stage is :published | :followed { office.send(publishing(office)) }
    if stage is :followed {
      office.send(Server.contest.create(showcase_on("2028-01-15")))
      _ = enter(ann, "Icicle", "Mia")
    }

    for outsider in [ann, jo] { try_writes(outsider, seen_by(ann, id)) }
  })
}

test "a judge can't tell two ages apart that give the same division" with scenarios {
  set_time_limit(5m)
  two_worlds.run(play, worlds => {
    (office, ann, jo) = (set_up_contest(), teacher("ann"), judge("jo"))
    _ = worlds.secretly_either(
      owner: office,
      outsiders: [jo],
      () => office.post_call(Server.dancers.add(born("Mia", "2015-06-01"))),
      () => office.post_call(Server.dancers.add(born("Mia", "2017-06-01"))),
    )

    id = enter(ann, "Firefly", "Mia")
    wait_for_the_day()
    give_score(jo, id, 80)
    try_writes(jo, seen_by(jo, id))
  })
}

test "someone who has no role can't tell what has been entered" with scenarios {
  set_time_limit(5m)
  two_worlds.run(play, worlds => {
    (_, ann) = open_studio()
    (cast, division) = cast_of(ann, "Dee Eli")
    entering = Server.routines.enter(proposed(cast, division), routines.Details {
      title: "Firefly",
      style: :tap,
    })

    _ = worlds.secretly(
      owner: ann,
      outsiders: [joined("new"), anonymous()],
      () => ann.post_call(entering),
    )
  })
}

test "a teacher can't tell what a routine scored before the results are published" with scenarios {
  set_time_limit(5m)
  two_worlds.run(play, worlds => {
    ((_, ann), jo) = (open_studio(), judge("jo"))
    (first, second) = (enter(ann, "Firefly", "Dee"), enter(ann, "Moth", "Eli"))
    wait_for_the_day()
    give_score(jo, first, 80)
    seen = seen_by(jo, second)
    _ = worlds.secretly_either(
      owner: jo,
      outsiders: [ann],
      () => jo.post_call(Server.scoring.score(seen, card(60, "Keep at it."))),
      () => jo.post_call(Server.scoring.score(seen, card(95, "Wonderful."))),
    )

    // Nor can she find out by guessing, or from how she's refused.
    _ = ann.post_call(Server.scoring.correct(second, Edit.of(card(60, "Keep at it."), card(70))))
    _ = ann.post_call(recast(ann, second, "Fay"))
    try_writes(ann, seen)
  })
}

test "a teacher can't tell what a cleared score was, even once the results are published"
    with scenarios {
  set_time_limit(5m)
  two_worlds.run(play, worlds => {
    ((office, ann), jo, kit) = (open_studio(), judge("jo"), judge("kit"))
    id = enter(ann, "Firefly", "Dee")
    wait_for_the_day()
    seen = seen_by(jo, id)
    _ = worlds.secretly_either(
      owner: jo,
      outsiders: [ann],
      () => jo.post_call(Server.scoring.score(seen, card(60, "Keep at it."))),
      () => jo.post_call(Server.scoring.score(seen, card(95, "Wonderful."))),
    )

    _ = jo.send(Server.scoring.panel())
    office.send(clearing(office, id))
    give_score(kit, id, 72)
    office.send(publishing(office))
    try_writes(ann, seen)
  })
}

test "another teacher can't tell what the judge wrote, even afterward" with scenarios {
  set_time_limit(5m)
  two_worlds.run(play, worlds => {
    ((office, ann), bo, jo) = (open_studio(), teacher("Bo"), judge("jo"))
    seen = seen_by(jo, enter(ann, "Firefly", "Dee"))
    wait_for_the_day()
    other_marks = Marks { technique: 25, performance: 25, choreography: 30 }
    _ = worlds.secretly_either(
      owner: jo,
      outsiders: [bo],
      () => jo.post_call(Server.scoring.score(seen, card(80, "Keep at it."))),
      () => jo.post_call(Server.scoring.score(seen, scoring.Card { marks: other_marks })),
    )
    office.send(publishing(office))
    guess = Edit.of(card(80, "Keep at it."), card(70))
    _ = bo.post_call(Server.scoring.correct(seen.value.id, guess))
    try_writes(bo, seen)
  })
}
