// Scenes in which the director clears a score.
import calls { Edit }
import tasks
import server/scenarios { TestClient, kill, start }
import ../share/awards { Marks }
import ./contest { showcase_on }
import ./dancers { born, find_dancer }
import ./entries
import ./main { play }
import ./people { id_of }
import ./results { publishing }
import ./routines
import ./scoring { Card }
import ./studio {
  card, clearing, contest_day, enter, entries_closed, entry_of, give_score, names_in, recast,
  seen_by,
}

with scenarios

fn card_for(viewer: TestClient, id: Str) -> Card? { viewer.send(Server.entries.one(id)).card }

test "a cleared routine stays locked, and keeps the entries closed until it's withdrawn" {
  play(() => {
    day = contest_day()
    (office, ann, id) = (day.office, day.ann, day.firefly)
    give_score(day.jo, id, 90)
    office.send(clearing(office, id))
    was = routines.Details { title: "Firefly", style: :jazz }
    _ = ann.send(Server.routines.update(id, Edit.of(was, routines.Details { ..was, style: :tap })))
    kill()
    start([])

    for changer in [ann, office] {
      expect changer.send(recast(changer, id, "Fay")) fails e
        and e.message == "That routine's score was cleared, but its cast is still locked."
    }

    expect ann.send(Server.routines.withdraw(seen_by(ann, id))) fails e
      and e.message == "That routine's score was cleared, so only the director can withdraw it."
    (dee, on_file) = (find_dancer(office, "Dee").dancer.id, born("Dee", "2017-06-01"))
    expect office.send(
      Server.dancers.update(dee, Edit.of(on_file, born("Dee", "2014-06-01")))
    ) fails e and e.message.contains("Firefly has been scored in Junior Solo")
    postponing =
      Server.contest.update(Edit.of(showcase_on("2027-03-02"), showcase_on("2027-03-09")))
    expect office.send(postponing) fails e
      and e.message == "Scoring has begun, so the date can't change."
    expect enter(day.bo, "Late", "Fay") fails e and e.message == entries_closed
    expect names_in(ann, id) == "Dee" and entry_of(ann, id).division.label() == "Junior Solo"

    office.send(Server.routines.withdraw(seen_by(office, id)))
    _ = enter(day.bo, "Late", "Fay")
    _ = office.send(postponing)
  })
}

test "only the director clears a score, and not once the results are published" {
  play(() => {
    day = contest_day()
    give_score(day.jo, day.firefly, 80)
    as_seen = clearing(day.office, day.firefly)
    for other in [day.ann, day.jo, day.kit] {
      expect other.send(Server.entries.one(day.firefly)).to_clear is none
      expect other.send(as_seen) fails e and e.message == "Only the director can do that."
    }

    give_score(day.jo, day.comet, 75)
    day.office.send(publishing(day.office))
    if each(false, true) {
      day.office.send(Server.contest.create(showcase_on("2027-06-01")))
    }

    expect day.office.send(Server.entries.one(day.firefly)).to_clear is none
    expect day.office.send(as_seen) fails e
      and e.message == "The results have been published, so nothing in that contest can change."
    expect card_for(day.ann, day.firefly) == card(80)
  })
}

test "a score isn't cleared if it was corrected after it was shown, even to the same total" {
  play(() => {
    day = contest_day()
    give_score(day.jo, day.firefly, 80)
    as_seen = clearing(day.office, day.firefly)
    evened = Card { marks: Marks { technique: 30, performance: 25, choreography: 25 } }
    corrected = each(card(86), card(80, "Lovely arms."), evened)
    _ = day.jo.send(Server.scoring.correct(day.firefly, Edit.of(card(80), corrected)))
    expect day.office.send(as_seen) fails e and e.code == "changed_elsewhere"
    expect card_for(day.office, day.firefly) == corrected

    _ = day.jo.send(Server.scoring.correct(day.firefly, Edit.of(corrected, card(80))))
    expect day.office.send(as_seen) fails e and e.code == "changed_elsewhere"

    // Saving it as it is changes nothing.
    seen_again = clearing(day.office, day.firefly)
    _ = day.jo.send(Server.scoring.correct(day.firefly, Edit.of(card(80), card(80))))
    day.office.send(seen_again)
  })
}

test "a second confirmation doesn't clear a fresh score, even one with the same marks" {
  play(() => {
    day = contest_day()
    give_score(day.jo, day.firefly, 80)
    as_seen = clearing(day.office, day.firefly)
    day.office.send(as_seen)
    expect day.office.send(as_seen) fails e and e.message == "That routine has no score to clear."
    give_score(each(copy day.jo, copy day.kit), day.firefly, 80)
    expect day.office.send(as_seen) fails e and e.code == "changed_elsewhere"

    // With a score again, it can't be withdrawn.
    expect day.office.send(Server.routines.withdraw(seen_by(day.office, day.firefly))) fails e
      and e.message.starts_with("That routine has been scored")
  })
}

test "a cleared score doesn't stop its judge from entering as a director" {
  play(() => {
    day = contest_day()
    give_score(day.jo, day.firefly, 80)
    day.office.send(Server.people.set_role(id_of(day.office, "Jo"), :director))
    day.office.send(clearing(day.office, day.firefly))
    _ = enter(day.jo, "Late", "Fay")
  })
}

test "of a clearing and a correction or a publishing that are sent at once, just one is saved" {
  play(() => {
    day = contest_day()
    for id in [day.firefly, day.comet] { give_score(day.jo, id, 80) }
    rival = each(
      day.jo.new_call(Server.scoring.correct(day.firefly, Edit.of(card(80), card(86)))),
      day.office.new_call(publishing(day.office)),
    )
    sends = [day.office.new_call(clearing(day.office, day.firefly)), rival]
    simulate(only: [], () => {
      replies = tasks.map_index(2, i => sends[i].send())
      expect replies.count(reply => reply.status() == 200) == 1
      expect replies.all(reply => reply.status() < 500)
      expect entry_of(day.ann, day.firefly).is_scored == (replies[1].status() == 200)
    })
  })
}
