// Scenes in which the director clears a score.
import calls { Edit }
import tasks
import test_tabs { css }
import server/scenarios { TestClient, becomes_true, kill, start, wait }
import ../share/awards { Marks }
import ./contest
import ./entries
import ./main { play }
import ./routines
import ./scoring { Card }
import ./studio {
  card, choosing, clearing, correct_birth_date, enter, entries_closed, entry_of, give_role,
  give_score, mark, names_in, publishing, recast, resizing, seen_by, showcase_on, standings,
  two_solos_on_the_day,
}

with scenarios

fn card_for(viewer: TestClient, id: Str) -> Card? { viewer.send(Server.entries.one(id)).card }

test "a cleared routine stays locked, and keeps the entries closed until it's withdrawn" {
  play(() => {
    day = two_solos_on_the_day()
    (office, ann, id) = (day.office, day.ann, day.id("Firefly"))
    give_score(day.jo, id, 90)
    office.send(clearing(office, id))
    was = routines.Details { title: "Firefly", style: :jazz }
    _ = ann.send(Server.routines.update(id, Edit.of(was, routines.Details { ..was, style: :tap })))
    kill()
    start([])

    for changer in [ann, office] {
      expect changer.send(recast(changer, id, "Fay")) fails e
        and e.message == "That routine's score was cleared, but its cast is still locked."
    }

    expect ann.send(Server.routines.withdraw(seen_by(ann, id))) fails e
      and e.message == "That routine's score was cleared, so only the director can withdraw it."
    expect correct_birth_date(office, "Dee", "2014-06-01") fails e
      and e.message.contains("Firefly has been scored in Junior Solo")
    postponing =
      Server.contest.update(Edit.of(showcase_on("2027-03-02"), showcase_on("2027-03-09")))
    expect office.send(postponing) fails e
      and e.message == "Scoring has begun, so the date can't change."
    expect enter(day.bo, "Late", "Fay") fails e and e.message == entries_closed
    expect names_in(ann, id) == "Dee" and entry_of(ann, id).division.label() == "Junior Solo"

    office.send(Server.routines.withdraw(seen_by(office, id)))
    _ = enter(day.bo, "Late", "Fay")
    _ = office.send(postponing)
  })
}

type Progress = entered | scored | cleared | scored_afresh | cleared_again | published

test "a routine's screen offers each person just the changes that the server accepts" {
  play(() => {
    (day, reached) = (two_solos_on_the_day(), each(Progress.all))
    (office, id) = (day.office, day.id("Firefly"))
    for step in Progress.all[..Int(reached) + 1] {
      match step {
        :entered => {}
        :scored | :scored_afresh => give_score(day.jo, id, 80)
        :cleared | :cleared_again => office.send(clearing(office, id))
        :published => {
          for it in [id, day.id("Comet")] { give_score(day.kit, it, 80) }
          office.send(publishing(office))
        }
      }
    }

    viewer = each(day.office, day.ann, day.bo, day.jo)
    shown = viewer.send(Server.entries.one(id))
    expect shown.is_locked == (reached is not :entered)
    expect shown.is_cleared == (reached is :cleared | :cleared_again)
    replies = [
      viewer.post_call(resizing(viewer, id, "3:00")),
      viewer.post_call(recast(office, id, "Fay")),
      viewer.post_call(Server.routines.withdraw(seen_by(viewer, id))),
    ]
    expect replies.all(reply => reply.status() < 500)
    expect replies.map(reply => reply.status() == 200)
      == [shown.may_edit, shown.may_recast, shown.may_withdraw]
  })
}

test "only the director clears a score, and not once the results are published" {
  play(() => {
    day = two_solos_on_the_day()
    give_score(day.jo, day.id("Firefly"), 80)
    as_seen = clearing(day.office, day.id("Firefly"))
    for other in [day.ann, day.jo, day.kit] {
      expect other.send(Server.entries.one(day.id("Firefly"))).to_clear is none
      expect other.send(as_seen) fails e and e.message == "Only the director can do that."
    }

    give_score(day.jo, day.id("Comet"), 75)
    day.office.send(publishing(day.office))
    if each(false, true) {
      day.office.send(Server.contest.create(showcase_on("2027-06-01")))
    }

    expect day.office.send(Server.entries.one(day.id("Firefly"))).to_clear is none
    expect day.office.send(as_seen) fails e
      and e.message == "The results have been published, so nothing in that contest can change."
    expect card_for(day.ann, day.id("Firefly")) == card(80)
  })
}

test "a score isn't cleared if it was corrected after it was shown, even to the same total" {
  play(() => {
    day = two_solos_on_the_day()
    give_score(day.jo, day.id("Firefly"), 80)
    as_seen = clearing(day.office, day.id("Firefly"))
    evened = Card { marks: Marks { technique: 30, performance: 25, choreography: 25 } }
    corrected = each(card(86), card(80, "Lovely arms."), evened)
    _ = day.jo.send(Server.scoring.correct(day.id("Firefly"), Edit.of(card(80), corrected)))
    expect day.office.send(as_seen) fails e and e.code == "changed_elsewhere"
    expect card_for(day.office, day.id("Firefly")) == corrected

    _ = day.jo.send(Server.scoring.correct(day.id("Firefly"), Edit.of(corrected, card(80))))
    expect day.office.send(as_seen) fails e and e.code == "changed_elsewhere"

    // Saving it as it is changes nothing.
    seen_again = clearing(day.office, day.id("Firefly"))
    _ = day.jo.send(Server.scoring.correct(day.id("Firefly"), Edit.of(card(80), card(80))))
    day.office.send(seen_again)
  })
}

test "a second confirmation doesn't clear a fresh score, even one with the same marks" {
  play(() => {
    day = two_solos_on_the_day()
    give_score(day.jo, day.id("Firefly"), 80)
    as_seen = clearing(day.office, day.id("Firefly"))
    day.office.send(as_seen)
    expect day.office.send(as_seen) fails e and e.message == "That routine has no score to clear."
    give_score(each(copy day.jo, copy day.kit), day.id("Firefly"), 80)
    expect day.office.send(as_seen) fails e and e.code == "changed_elsewhere"

    // With a score again, it can't be withdrawn.
    expect day.office.send(Server.routines.withdraw(seen_by(day.office, day.id("Firefly")))) fails e
      and e.message.starts_with("That routine has been scored")
  })
}

test "a cleared score doesn't stop its judge from entering as a director" {
  play(() => {
    day = two_solos_on_the_day()
    give_score(day.jo, day.id("Firefly"), 80)
    give_role(day.office, "Jo", :director)
    day.office.send(clearing(day.office, day.id("Firefly")))
    _ = enter(day.jo, "Late", "Fay")
  })
}

test "of a clearing and a correction or a publishing that are sent at once, just one is saved" {
  play(() => {
    day = two_solos_on_the_day()
    for id in [day.id("Firefly"), day.id("Comet")] { give_score(day.jo, id, 80) }
    rival = each(
      day.jo.new_call(Server.scoring.correct(day.id("Firefly"), Edit.of(card(80), card(86)))),
      day.office.new_call(publishing(day.office)),
    )
    sends = [day.office.new_call(clearing(day.office, day.id("Firefly"))), rival]
    simulate(only: [], () => {
      replies = tasks.map_index(2, i => sends[i].send())
      expect replies.count(reply => reply.status() == 200) == 1
      expect replies.all(reply => reply.status() < 500)
      expect entry_of(day.ann, day.id("Firefly")).is_scored == (replies[1].status() == 200)
    })
  })
}

const cleared_notice = "This routine's score was cleared, and its cast is still locked."

test "a cleared score takes its band and its win with it, and another judge scores afresh"
    with test_tabs {
  play(() => {
    day = two_solos_on_the_day()
    give_score(day.jo, day.id("Firefly"), 90, "Fine leaps.")
    give_score(day.jo, day.id("Comet"), 75)
    desk = day.office.open_tab("/results")
    expect standings(desk, "Junior Solo") == "Firefly, Winner, Gold 90, Comet, Silver 75"
    desk.click("Firefly")
    desk.click("Clear the score")
    desk.click("Cancel")
    expect desk.is_visible("Fine leaps.")
    desk.click("Clear the score")
    expect desk.is_visible("Clear the score of 90 for Firefly?")
    desk.click("Clear it")
    expect desk.is_visible(cleared_notice) and not desk.is_visible("Fine leaps.")

    desk.click("Results")
    expect standings(desk, "Junior Solo") == "Comet, Silver 75, Firefly, Not scored"
    expect desk.is_visible("Winner to come") and desk.is_disabled("Publish the results")
    expect day.office.send(publishing(day.office)) fails e
      and e.message.starts_with("Firefly hasn't been scored.")

    sheet = day.kit.open_tab("/scoring", browser: "tablet")
    sheet.click("Continue scoring")
    expect sheet.texts(css(".desk h2")) == ["1. Firefly"]
    mark(sheet, 30, 22, 20)
    sheet.click("Save and go on")
    desk.reload()
    expect standings(desk, "Junior Solo") == "Comet, Winner, Silver 75, Firefly, Silver 72"

    given = Card { marks: Marks { technique: 30, performance: 22, choreography: 20 } }
    correction = Server.scoring.correct(
      day.id("Firefly"),
      Edit.of(given, Card { ..given, comment: "Lovely arms." }),
    )
    expect day.jo.send(correction) fails e and e.message == "Another judge has scored this routine."
    _ = day.kit.send(correction)
    day.office.send(publishing(day.office))
    tab = day.ann.open_tab("/routines/{day.id("Firefly")}", browser: "phone")
    expect tab.texts(css(".marks dd, blockquote")) == ["30/40", "22/30", "20/30", "Lovely arms."]
    expect not tab.is_visible(cleared_notice) and tab.is_visible("Scored and locked")
  })
}

test "a cleared routine's screens say that it's locked, and offer only the director a withdrawal"
    with test_tabs {
  play(() => {
    day = two_solos_on_the_day()
    give_score(day.jo, day.id("Firefly"), 90)
    expect not day.jo.open_tab("/routines/{day.id("Firefly")}", browser: "tablet")
      .is_visible("Clear the score")
    day.office.send(clearing(day.office, day.id("Firefly")))
    tab = day.ann.open_tab("/routines/{day.id("Firefly")}", browser: "phone")
    expect tab.is_visible(cleared_notice) and tab.is_visible("Edit details")
    for button in ["Swap Dee", "Change the cast", "Withdraw"] { expect not tab.is_visible(button) }
    tab.visit("/routines/{day.id("Firefly")}/cast")
    expect tab.is_visible(cleared_notice) and not tab.is_visible("Save")

    desk = day.office.open_tab("/routines/{day.id("Firefly")}")
    expect not desk.is_visible("Change the cast")
    desk.click("Withdraw")
    desk.click("Withdraw it")
    expect day.ann.send(Server.entries.list()).map(it => Text(it.title)) == ["Comet"]
  })
}

test "a routine that's scored afresh and cleared again is locked as it was the first time"
    with test_tabs {
  play(() => {
    day = two_solos_on_the_day()
    give_score(day.jo, day.id("Firefly"), 70)
    day.office.send(clearing(day.office, day.id("Firefly")))
    give_score(day.kit, day.id("Firefly"), 90)
    tab = day.ann.open_tab("/routines/{day.id("Firefly")}", browser: "phone")
    expect tab.is_visible("Scored and locked") and not tab.is_visible(cleared_notice)

    day.office.send(clearing(day.office, day.id("Firefly")))
    tab.reload()
    expect tab.is_visible("Locked") and tab.is_visible(cleared_notice)
    expect not tab.is_visible("Withdraw")
    expect day.office.open_tab("/routines/{day.id("Firefly")}").is_visible("Withdraw")

    desk = choosing(day.office, "Dee", "Fay")
    expect desk.texts(css(".replaced :is(b, small)"))
      == ["Firefly", "Left alone in Junior Solo, because scoring has locked its cast"]
    expect desk.is_visible("There's nothing to save.")
  })
}

test "someone who can't change a cast is told why, and a lock is the first reason" with test_tabs {
  play(() => {
    day = two_solos_on_the_day()
    tab = each(day.bo, day.jo).open_tab("/routines/{day.id("Firefly")}/cast")
    expect tab.is_visible("Only its teacher or the director can change this cast.")
    give_score(day.jo, day.id("Firefly"), 70)
    expect becomes_true(
      15s,
      () => tab.is_visible("This routine has been scored, so its cast is locked."),
    )
    day.office.send(clearing(day.office, day.id("Firefly")))
    expect becomes_true(15s, () => tab.is_visible(cleared_notice))
  })
}

test "a score that's corrected while the director is being asked stands" with test_tabs {
  play(() => {
    day = two_solos_on_the_day()
    give_score(day.jo, day.id("Firefly"), 80)
    desk = day.office.open_tab("/routines/{day.id("Firefly")}")
    desk.click("Clear the score")
    _ = day.jo.send(Server.scoring.correct(day.id("Firefly"), Edit.of(card(80), card(86))))

    // The page may or may not have heard of it by then, and the question may be left for a while.
    wait(each(0s, 15s, 20m))
    desk.click("Clear it")
    expect desk.has_text(css("body"), "changed since")
      and card_for(day.office, day.id("Firefly")) == card(86)
    expect becomes_true(15s, () => desk.is_visible("Gold 86"))
  })
}

test "a question that was left open doesn't clear a score that was given afresh" with test_tabs {
  play(() => {
    day = two_solos_on_the_day()
    give_score(day.jo, day.id("Firefly"), 80)
    desk = day.office.open_tab("/routines/{day.id("Firefly")}")
    desk.click("Clear the score")
    day.office.send(clearing(day.office, day.id("Firefly")))
    wait(each(0s, 15s))
    give_score(day.kit, day.id("Firefly"), 72)
    wait(15s)
    if desk.is_visible("Clear it") { desk.click("Clear it") }
    expect card_for(day.office, day.id("Firefly")) == card(72)
  })
}

test "a judge's open sheet is blank once their score is cleared" with test_tabs {
  play(() => {
    day = two_solos_on_the_day()
    sheet = day.jo.open_tab("/scoring/{day.id("Firefly")}")
    mark(sheet, 30, 20, 20)
    sheet.type("A few words for the dancers", "Fine leaps.")
    sheet.click("Save and go on")
    sheet.back()
    day.office.send(clearing(day.office, day.id("Firefly")))
    expect becomes_true(15s, () => sheet.is_visible("Save and go on"))
    expect sheet.value("Technique") == "" and sheet.value("A few words for the dancers") == ""
    expect sheet.is_visible("0 of 2 scored") and sheet.count(css(".band")) == 0
  })
}
