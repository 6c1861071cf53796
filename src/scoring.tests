import tasks
import server/scenarios { kill, start, wait }
import ./contest
import ./main { play }
import ./routines
import ./studio {
  born, card, correct_birth_date, enter, entry_of, find_dancer, give_role, give_score, judge,
  names_in, open_studio, recast, seen_by, showcase_on, wait_for_the_day,
}

with scenarios

test "scoring opens when the contest's day begins in its own time zone" {
  play(() => {
    ((office, ann), jo) = (open_studio(), judge("jo"))
    id = enter(ann, "Firefly", "Dee")
    in_chicago = Edit.of(showcase_on("2027-03-02"), showcase_on("2027-03-02", "America/Chicago"))
    _ = office.send(Server.contest.update(in_chicago))

    // Midnight in Chicago is 06:00 UTC.
    wait(20h + 58m)
    expect give_score(jo, id, 80) fails e and e.message == "Scoring opens on the contest date."
    wait(2m)
    give_score(jo, id, 80)
  })
}

test "once scoring begins the contest can be renamed, but no time zone can close it again" {
  play(() => {
    ((office, ann), jo) = (open_studio(), judge("jo"))
    (first, second) = (enter(ann, "Firefly", "Dee"), enter(ann, "Moth", "Eli"))
    wait_for_the_day()
    give_score(jo, first, 80)

    (held, in_chicago) = (showcase_on("2027-03-02"), showcase_on("2027-03-02", "America/Chicago"))
    expect office.send(Server.contest.update(Edit.of(held, in_chicago))) fails e
      and e.message == "Scoring has begun, so the time zone can't change."
    gala = contest.Details { ..held, name: "Spring Gala" }
    expect office.send(Server.contest.update(Edit.of(held, gala))) == gala
    give_score(jo, second, 80)
  })
}

test "only a judge scores, and not a routine that they entered" {
  play(() => {
    (office, ann) = open_studio()
    id = enter(ann, "Firefly", "Dee")
    wait_for_the_day()
    expect give_score(office, id, 100) fails e and e.kind is :forbidden
    expect give_score(ann, id, 100) fails e and e.kind is :forbidden
    give_role(office, "Ann", :judge)
    expect give_score(ann, id, 100) fails e
      and e.message == "You can't score, because you have a routine in this contest."
  })
}

test "a scored routine can't be recast or withdrawn, even by the director or after a restart" {
  play(() => {
    ((office, ann), jo) = (open_studio(), judge("jo"))
    id = enter(ann, "Firefly", "Dee Eli")
    (changer, prepared) = (each(copy ann, copy office), recast(ann, id, "Dee Fay"))
    wait_for_the_day()
    give_score(jo, id, 80)
    kill()
    start([])
    locked = "That routine has been scored, so its cast is locked and it can't be withdrawn."
    expect changer.send(prepared) fails e and e.message == locked
    expect changer.send(Server.routines.withdraw(seen_by(ann, id))) fails e and e.message == locked
    expect names_in(ann, id) == "Dee Eli" and entry_of(ann, id).is_scored
  })
}

test "of a score and a substitution that are sent at once, just one is saved" {
  play(() => {
    ((_, ann), jo) = (open_studio(), judge("jo"))
    id = enter(ann, "Firefly", "Dee")
    wait_for_the_day()
    scoring = jo.new_call(Server.scoring.score(seen_by(jo, id), card(80)))
    sends = [scoring, ann.new_call(recast(ann, id, "Jun"))]
    simulate(only: [], () => {
      replies = tasks.map_index(2, i => sends[i].send())
      expect replies.count(reply => reply.status() == 200) == 1
      expect names_in(ann, id) == if entry_of(ann, id).is_scored { "Dee" } else { "Jun" }
    })
  })
}

test "a routine has one score, which only its judge can correct" {
  play(() => {
    ((_, ann), jo, kim) = (open_studio(), judge("jo"), judge("kim"))
    id = enter(ann, "Firefly", "Dee")
    wait_for_the_day()
    give_score(jo, id, 80)
    expect give_score(jo, id, 90) fails e and e.message == "You've already scored that routine."
    correction = Server.scoring.correct(id, Edit.of(card(80), card(90)))
    expect give_score(kim, id, 90) fails e and e.message == "Another judge has scored this routine."
    expect kim.send(correction) fails e and e.kind is :forbidden
    _ = jo.send(correction)
    expect kim.send(Server.scoring.panel()).sheets[0].card == card(90)
  })
}

test "a mark that's out of range is refused" {
  play(() => {
    ((_, ann), jo) = (open_studio(), judge("jo"))
    id = enter(ann, "Firefly", "Dee")
    wait_for_the_day()
    call = jo.new_call(Server.scoring.score(seen_by(jo, id), card(100)))
    too_high = call.body.replace(`"technique":40`, each(`"technique":41`, `"technique":-1`))
    expect jo.post("/_calls/scoring/score", too_high).contains("out of range")
    expect not entry_of(ann, id).is_scored
  })
}

test "no change of date can move a routine that has been scored" {
  play(() => {
    ((office, ann), jo) = (open_studio(), judge("jo"))
    id = enter(ann, "Firefly", "Eli")
    wait_for_the_day()
    give_score(jo, id, 80)

    postponing = Edit.of(showcase_on("2027-03-02"), showcase_on("2027-03-09"))
    expect office.send(Server.contest.update(postponing)) fails e
      and e.message == "Scoring has begun, so the date can't change."

    expect correct_birth_date(office, "Eli", "2014-06-01") fails e
      and e.message.contains("Firefly has been scored in Junior Solo")
    expect find_dancer(office, "Eli").details == born("Eli", "2016-06-01")

    // A correction that leaves it in Junior Solo is fine.
    correct_birth_date(office, "Eli", "2015-06-01")
  })
}
