// Scenes in which someone's role changes, so that they could both compete and judge.
import calls { Edit }
import test_tabs { css }
import server/scenarios { becomes_true }
import ./contest
import ./main { play }
import ./routines
import ./scoring
import ./studio {
  card, enter, entry_of, give_role, give_score, publishing, seen_by, showcase_on,
  two_solos_on_the_day,
}

with scenarios

const has_routine = "You can't score, because you have a routine in this contest."
const has_score = "You can't enter a routine, because you've given a score in this contest."

test "a teacher who is made a judge scores nothing until her routine is withdrawn" with test_tabs {
  play(() => {
    day = two_solos_on_the_day()
    senior = enter(day.bo, "Nova", "Jun")
    give_role(day.office, "Ann", :judge)
    tab = day.ann.open_tab("/scoring")
    expect tab.is_visible(has_routine) and not tab.is_visible("Start scoring")
    for id in [day.id("Firefly"), day.id("Comet"), senior] {
      expect give_score(day.ann, id, 1) fails e and e.message == has_routine
      tab.visit("/scoring/{id}")
      expect tab.is_visible(has_routine) and not tab.is_visible("Save and go on")
    }

    day.office.send(Server.routines.withdraw(seen_by(day.office, day.id("Firefly"))))
    expect becomes_true(15s, () => tab.is_visible("Save and go on"))
    give_score(day.ann, day.id("Comet"), 75)
    give_score(day.ann, senior, 90)
  })
}

test "a judge who is made a director can't enter a routine, but another director can"
    with test_tabs {
  play(() => {
    day = two_solos_on_the_day()
    give_score(day.jo, day.id("Firefly"), 80)
    give_role(day.office, "Jo", :director)
    expect enter(day.jo, "Late", "Fay") fails e and e.message == has_score
    tab = day.jo.open_tab(each("/", "/routines"))
    expect tab.is_visible(has_score) and tab.count(css("a[href='/routines/new']")) == 0
    expect entry_of(day.jo, day.id("Firefly")).is_scored
    _ = enter(day.office, "Late", "Fay")
  })
}

test "an earlier contest doesn't stop anyone from competing or judging" {
  play(() => {
    day = two_solos_on_the_day()
    for id in [day.id("Firefly"), day.id("Comet")] { give_score(day.jo, id, 80) }
    day.office.send(publishing(day.office))
    give_role(day.office, "Ann", :judge)
    give_role(day.office, "Jo", :director)
    expect day.ann.send(Server.scoring.panel()).refusal is none

    day.office.send(Server.contest.create(showcase_on("2027-03-02")))
    id = enter(day.bo, "Icicle", "Dee")
    give_score(day.ann, id, 80)
    _ = day.ann.send(Server.scoring.correct(id, Edit.of(card(80), card(85))))
    _ = enter(day.jo, "Snowfall", "Eli")
  })
}
