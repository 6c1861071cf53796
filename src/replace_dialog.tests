// Scenes in which the director replaces a dancer from the Dancers screen.
import test_tabs { BrowserTab, css }
import server/scenarios { TestClient, becomes_true, kill, start, wait }
import ./main { play }
import ./studio {
  as_entered, casts_for, choose_stand_in, choosing, enter, five_routines_the_day_before, give_score,
  publishing, recast, removing, times_for, unseen_by, wait_for_the_day,
}

with scenarios, test_tabs

fn listed(tab: BrowserTab) -> List<Text> {
  outcomes = tab.texts(css(".replaced small"))
  titles = tab.texts(css(".replaced b"))
  List.filled_by(titles.size, i => "{titles[i]}: {outcomes[i]}")
}

fn replaceable(tab: BrowserTab) -> Text {
  names = "Ava Bea Cal Dee Eli Fay Gus Hal Ivy Jun".words().list()
  names.filter(name => tab.is_visible("Replace {name}")).join(" ")
}

test "a stand-in takes a dancer's place in all their routines, at one press" {
  play(() => {
    show = five_routines_the_day_before()
    tab = choosing(show.office, "Dee", "Fay")
    expect listed(tab) == [
      "Firefly: Stays in Junior Solo",
      "Pair: Stays in Junior Duo/Trio",
      "Trio: Stays in Junior Duo/Trio",
    ]
    expect tab.is_visible("The show would end at the same time.")
    tab.click("Save")
    expect tab.is_visible("Fay has replaced Dee in 3 routines.") and not tab.is_visible("Stand-in")
    if each(false, true) {
      kill()
      start([])
      tab.reload()
    }

    expect casts_for(show.ann) == "Fay, Eli, Fay Eli, Jun, Cal Fay Eli"
    expect unseen_by(show.ann).is_empty() and unseen_by(show.bo).is_empty()
    expect replaceable(tab) == "Cal Eli Fay Jun" and tab.is_visible("Edit Dee")
    tab.visit("/order/sheets")
    expect tab.texts(css(".call-sheet h2")) == ["Cal", "Eli", "Fay", "Jun"]
    tab.click("Just this one: Fay")
    expect tab.texts(css(".cue")) == ["1", "3", "5"]
  })
}

test "the director is told of the moves and the later end first, and the teachers afterward" {
  play(() => {
    show = five_routines_the_day_before()
    tab = choosing(show.office, "Dee", "Jun")
    expect listed(tab) == [
      "Firefly: Would move from Junior Solo to Senior Solo",
      "Pair: Would move from Junior Duo/Trio to Teen Duo/Trio",
      "Trio: Would move from Junior Duo/Trio to Teen Duo/Trio",
    ]
    expect tab.is_visible("The show would end 8 min later.")
    tab.click("Cancel")
    expect casts_for(show.ann) == as_entered and unseen_by(show.ann).is_empty()

    tab.click("Replace Dee")
    choose_stand_in(tab, "Jun")
    tab.click("Save")
    expect times_for(show.ann).ends_with("Storm 10:18:30, Trio 10:26:30, end 10:29:30")
    tab.visit("/order")
    expect tab.texts(css(".totals dd")) == ["10:00", "10:29", "12 min"]
    expect unseen_by(show.ann)
      == ["Firefly: Junior Solo to Senior Solo", "Pair: Junior Duo/Trio to Teen Duo/Trio"]
    expect unseen_by(show.bo) == ["Trio: Junior Duo/Trio to Teen Duo/Trio"]
  })
}

test "the list says when the show would end earlier" {
  play(() => {
    show = five_routines_the_day_before()
    wait_for_the_day()
    give_score(show.jo, show.id("Comet"), 80)

    // Eli stays in Comet, so Pair would only wait 30 seconds, for Dee.
    expect choosing(show.office, "Eli", "Fay").is_visible("The show would end 3 min 30 s earlier.")
  })
}

test "a routine that has the stand-in already is left alone" {
  play(() => {
    show = five_routines_the_day_before()
    tab = choosing(show.office, "Dee", "Cal")
    expect listed(tab) == [
      "Firefly: Would move from Junior Solo to Petite Solo",
      "Pair: Stays in Junior Duo/Trio",
      "Trio: Left alone in Junior Duo/Trio, because Cal is already in it",
    ]
    tab.click("Save")
    expect casts_for(show.ann) == "Cal, Eli, Cal Eli, Jun, Cal Dee Eli"
  })
}

test "the rest of the roster is offered, and there may be nothing to save" {
  play(() => {
    tab = five_routines_the_day_before().office.open_tab("/dancers")
    expect replaceable(tab) == "Cal Dee Eli Jun"
    tab.click("Replace Cal")
    expect tab.texts(css("[role=option]")).join("; ")
      == "Ava, 6; Bea, 7; Dee, 9; Eli, 10; Fay, 11; Gus, 12; Hal, 13; Ivy, 14; Jun, 15"
    choose_stand_in(tab, "Dee")
    expect listed(tab) == ["Trio: Left alone in Junior Duo/Trio, because Dee is already in it"]
    expect tab.is_visible("There's nothing to save.") and tab.is_disabled("Save")
  })
}

test "a second choice of stand-in has its own list, which saves at one press" {
  play(() => {
    show = five_routines_the_day_before()
    tab = choosing(show.office, "Dee", "Jun")
    tab.type("Stand-in", "F")
    expect listed(tab).is_empty() and not tab.is_visible("Save")
    choose_stand_in(tab, "Fay")
    tab.click("Save")
    expect casts_for(show.ann) == "Fay, Eli, Fay Eli, Jun, Cal Fay Eli"
  })
}

// In each of these two, the page may or may not have heard of the change before the press.
test "a cast that changes while the list is being read stops the save, until it's been seen" {
  play(() => {
    show = five_routines_the_day_before()
    tab = choosing(show.office, "Dee", "Fay")
    show.ann.send(recast(show.ann, show.id("Pair"), "Dee Eli Ava"))
    if each(false, true) { wait(15s) }
    tab.click("Save")
    expect casts_for(show.ann) == "Dee, Eli, Dee Eli Ava, Jun, Cal Dee Eli"
    expect tab.screen().contains("because this has changed since you")
    expect listed(tab)[1] == "Pair: Would move from Petite Duo/Trio to Junior Duo/Trio"
    tab.click("Save")
    expect casts_for(show.ann) == "Fay, Eli, Fay Eli Ava, Jun, Cal Fay Eli"
  })
}

test "so does a routine that's entered meanwhile" {
  play(() => {
    show = five_routines_the_day_before()
    tab = choosing(show.office, "Dee", "Fay")
    _ = enter(show.bo, "Spark", "Dee")
    if each(false, true) { wait(15s) }
    tab.click("Save")
    expect casts_for(show.ann) == "{as_entered}, Dee"
    expect tab.texts(css(".replaced b")) == ["Firefly", "Pair", "Trio", "Spark"]
  })
}

test "the list goes if the stand-in leaves the roster, and another can be chosen" {
  play(() => {
    office = five_routines_the_day_before().office
    tab = choosing(office, "Dee", "Fay")
    office.send(removing(office, "Fay"))
    expect becomes_true(15s, () => tab.is_visible("Nobody else on the roster has that name."))
    expect not tab.is_visible("Save")
    choose_stand_in(tab, "Gus")
    tab.click("Save")
    expect casts_for(office) == "Gus, Eli, Gus Eli, Jun, Cal Gus Eli"
  })
}

test "a scored routine is listed as left alone, and publishing takes the buttons away" {
  play(() => {
    show = five_routines_the_day_before()
    wait_for_the_day()
    give_score(show.jo, show.id("Firefly"), 80)
    tab = choosing(show.office, "Dee", "Fay")
    expect listed(tab)[0]
      == "Firefly: Left alone in Junior Solo, because scoring has locked its cast"
    tab.click("Save")
    expect tab.is_visible("Fay has replaced Dee in 2 routines.")
    expect casts_for(show.jo) == "Dee, Eli, Fay Eli, Jun, Cal Fay Eli"

    for id in [show.id("Comet"), show.id("Pair"), show.id("Storm"), show.id("Trio")] {
      give_score(show.jo, id, 80)
    }

    show.office.send(publishing(show.office))
    tab.reload()
    expect replaceable(tab) == "" and tab.is_visible("Edit Dee")
  })
}

test "a teacher has no Replace button" {
  play(() => {
    show = five_routines_the_day_before()
    tab = each(show.ann, show.bo).open_tab("/dancers")
    expect tab.is_visible("Dee") and not tab.screen().contains("Replace")
  })
}
