// Scenes at the judge's screen.
import test_tabs { BrowserTab, css }
import server/scenarios { becomes_true, wait }
import ./main { play }
import ./studio {
  enter, entry_of, give_score, judge, mark, open_studio, recast, two_solos_on_the_day,
  wait_for_the_day,
}

with scenarios, test_tabs

test "a judge works down the running order, and goes back for one they skipped" {
  play(() => {
    ((_, ann), jo) = (open_studio(), judge("jo"))
    (_, second, _) = (enter(ann, "A", "Dee"), enter(ann, "B", "Eli"), enter(ann, "C", "Jun"))
    wait_for_the_day()
    tab = jo.open_tab("/scoring/{second}")
    mark(tab, 35, 26, 24)
    expect tab.texts(css(".total")) == ["Gold 85"]
    tab.type("Choreography slider", "23")
    expect tab.texts(css(".total")) == ["Silver 84"]
    tab.click("Save and go on")

    expect tab.texts(css(".desk h2")) == ["3. C"] and tab.value("Technique") == ""
    mark(tab, 40, 29, 0)
    tab.click("Save and go on")
    expect tab.texts(css(".desk h2")) == ["1. A"] and tab.is_visible("2 of 3 scored")
    mark(tab, 40, 30, 30)
    tab.click("Save and go on")
    expect tab.is_visible("There's nothing left for you to score.")
    expect tab.texts(css(".queue .band")) == ["Gold 100", "Silver 84", "Bronze 69"]
  })
}

test "a judge corrects a score, but not with a missing or impossible mark" {
  play(() => {
    ((_, ann), jo) = (open_studio(), judge("jo"))
    id = enter(ann, "A", "Dee")
    wait_for_the_day()
    give_score(jo, id, 80)
    tab = jo.open_tab("/scoring/{id}")
    tab.type("Performance", each("31", ""))
    tab.click("Correct the score")
    expect tab.count(css(".field-error")) > 0 and tab.texts(css(".queue .band")) == ["Silver 80"]
    tab.type("Performance", "19")
    tab.click("Correct the score")
    expect tab.texts(css(".queue .band")) == ["Bronze 69"]
  })
}

test "the desk opens by itself when the day begins" {
  play(() => {
    ((_, ann), jo) = (open_studio(), judge("jo"))
    _ = enter(ann, "A", "Dee")
    wait(14h + 55m)
    tab = jo.open_tab("/scoring")
    expect tab.is_visible("Scoring opens on the contest date.")
    wait(7m)
    expect tab.is_visible("Start scoring")
  })
}

test "a last-minute substitution stops the judge once, and keeps their marks" {
  play(() => {
    ((_, ann), jo) = (open_studio(), judge("jo"))
    id = enter(ann, "A", "Dee")
    wait_for_the_day()
    tab = jo.open_tab("/scoring/{id}")
    mark(tab, 30, 20, 20)
    ann.send(recast(ann, id, "Gus"))
    expect becomes_true(15s, () => tab.is_visible("Jazz · Gus"))
    tab.click("Save and go on")
    expect tab.has_text(css("body"), "has changed since") and not entry_of(ann, id).is_scored
    tab.click("Save and go on")
    expect tab.texts(css(".queue .band")) == ["Silver 70"]
  })
}

test "a score whose reply is lost is saved once, and the judge goes on" {
  play(() => {
    ((_, ann), jo) = (open_studio(), judge("jo"))
    (first, _) = (enter(ann, "A", "Dee"), enter(ann, "B", "Eli"))
    wait_for_the_day()
    tab = jo.open_tab("/scoring/{first}")
    mark(tab, 30, 20, 20)
    tab.set_network(:lost_reply(1))
    tab.click("Save and go on")
    wait(45s)
    expect tab.texts(css(".desk h2")) == ["2. B"]
      and tab.texts(css(".queue .band")) == ["Silver 70"]
  })
}

test "a teacher's screen locks the cast as soon as it's scored" {
  play(() => {
    ((_, ann), jo) = (open_studio(), judge("jo"))
    id = enter(ann, "A", "Dee")
    wait_for_the_day()
    tab = ann.open_tab("/routines/{id}")
    tab.click("Swap Dee")
    give_score(jo, id, 80)
    expect becomes_true(15s, () => tab.is_visible("Scored and locked"))
    expect not tab.is_visible(each("Swap Dee", "Eli, 10", "Change the cast", "Withdraw"))
    tab.visit("/routines/{id}/cast")
    expect tab.is_visible("This routine has been scored, so its cast is locked.")
  })
}

test "the desk offers to continue once something is scored" {
  play(() => {
    day = two_solos_on_the_day()
    tab = day.jo.open_tab("/scoring")
    expect tab.is_visible("Start scoring") and not tab.is_visible("Continue scoring")
    give_score(each(day.jo, day.kit), day.id("Firefly"), 80)
    tab.reload()
    expect not tab.is_visible("Start scoring")
    tab.click("Continue scoring")
    expect tab.address() == "/scoring/{day.id("Comet")}"
  })
}
