import test_tabs { css }
import server/scenarios { TestClient }
import ./contest
import ./main { play }
import ./routines
import ./studio {
  choosing, clearing, enter, four_routines_on_the_day, give_score, judge, one_solo_after_publishing,
  open_studio, seen_by, showcase_on, snack, times_for, two_solos_on_the_day, wait_for_the_day,
}

fn titles_for(viewer: TestClient) -> Text {
  viewer.send(Server.entries.list()).map(entry => Text(entry.title)).join(" ")
}

test "arranging puts each act on once, and never an older group before a younger" (
  settings: Settings,
  acts: List<Act>,
) {
  order = arranged(settings, acts)
  expect order.size == acts.size
  for act in acts {
    expect order.count(it => it == act) == acts.count(it => it == act)
  }

  // Only what follows the last score is arranged, so this tries the same acts with no scores too.
  unscored = acts.map(act => Act {
    item: act.item,
    entrant: act.entrant.map(it => Entrant { ..it, is_locked: false }),
  })

  for shown in [order, arranged(settings, unscored)] {
    last_locked: Int = shown.find_last_where(act => act.entrant?.is_locked == true) else -1
    groups = shown[last_locked + 1..].filter_map(act => act.entrant.map(it => Int(it.age_group)))
    expect groups == groups.sorted()
  }
}

test "the director arranges the show around a break, and nothing waits" with scenarios, test_tabs {
  play(() => {
    show = four_routines_on_the_day()
    _ = show.office.send(Server.breaks.add(snack()))
    _ = (enter(show.bo, "Bud", "Ava", length: "2:00"), enter(show.bo, "Glow", "Fay"))
    expect times_for(show.jo).ends_with("Snack 10:17:30, Bud 10:27:30, Glow 10:30:30, end 10:33:30")
    tab = show.office.open_tab("/order")
    expect tab.texts(css(".wait")) == ["Waits 4 min for Dee and Eli"]

    for _ in 0..2 {
      tab.click("Arrange by age")
      tab.click("Arrange it")
      expect times_for(show.jo)
        == "Bud 10:00:00, Pair 10:03:00, Glow 10:07:00, Firefly 10:11:00, Snack 10:13:00, Comet 10:23:00, Storm 10:26:30, end 10:29:30"
      expect tab.texts(css(".act b")).join(" ") == "Bud Pair Glow Firefly Snack Comet Storm"
      expect tab.texts(css(".cue")) == ["1", "2", "3", "4", "5", "6"]
      expect tab.count(css(".wait")) == 0
    }
  })
}

test "arranging leaves everything up to the last routine that was ever scored" with scenarios {
  play(() => {
    show = four_routines_on_the_day()
    _ = (enter(show.bo, "Bud", "Ava", length: "2:00"), enter(show.bo, "Glow", "Fay"))
    give_score(show.jo, show.id("Comet"), 80)
    if each(true, false) { show.office.send(clearing(show.office, show.id("Comet"))) }
    show.office.send(Server.running_order.arrange())
    expect times_for(show.jo)
      == "Firefly 10:00:00, Comet 10:03:00, Bud 10:06:30, Glow 10:09:30, Pair 10:13:30, Storm 10:17:30, end 10:20:30"

    show.office.send(Server.running_order.move(show.id("Comet"), none))
    expect titles_for(show.jo) == "Firefly Bud Glow Pair Storm Comet"
  })
}

test "a tie goes to the earliest entered, wherever it was in the order" with scenarios {
  play(() => {
    (office, ann) = open_studio()
    (a, _) = (enter(ann, "A", "Fay"), enter(ann, "B", "Dee"))
    office.send(Server.running_order.move(a, none))
    office.send(Server.running_order.arrange())
    expect titles_for(ann) == "A B"
  })
}

test "the director moves a routine with the keys" with scenarios, test_tabs {
  play(() => {
    (office, ann) = open_studio()
    _ = (enter(ann, "A", "Ava"), enter(ann, "B", "Bea"), enter(ann, "C", "Cal"))
    tab = office.open_tab("/order")
    tab.focus(css("main li:first-child button"))
    for key in ["space", "down", "space"] { tab.press(key) }
    expect tab.texts(css(".act b")) == ["B", "A", "C"] and titles_for(ann) == "B A C"
  })
}

test "the order outlasts a withdrawal, and a late entry goes last" with scenarios {
  play(() => {
    (office, ann) = open_studio()
    (a, b, c) = (enter(ann, "A", "Ava"), enter(ann, "B", "Bea"), enter(ann, "C", "Cal"))
    office.send(Server.running_order.move(c, a))
    ann.send(Server.routines.withdraw(seen_by(ann, b)))
    _ = enter(ann, "D", "Dee")
    expect titles_for(ann) == "C A D"
    expect office.send(Server.running_order.move(a, b)) fails e
      and e.message == "That routine has been withdrawn."
    office.send(Server.running_order.move(c, none))
    expect titles_for(ann) == "A D C"
  })
}

test "every screen has the same order and numbers, after a move, a break and a new entry"
    with scenarios, test_tabs {
  play(() => {
    day = two_solos_on_the_day()
    day.office.send(Server.running_order.move(day.id("Comet"), day.id("Firefly")))
    _ = day.office.send(Server.breaks.add(snack()))
    moth = enter(day.ann, "Moth", "Dee Fay")

    tab = each(day.office, day.ann).open_tab("/order")
    expect tab.texts(css(".act :is(.cue, .clock, b)")).join(" ")
      == "1 10:00 Comet 2 10:04 Firefly 10:07 Snack 3 10:17 Moth"
    desk = day.jo.open_tab("/scoring/{moth}", browser: "tablet")
    expect desk.texts(css(".queue :is(.cue, b)")).join(" ") == "1 Comet 2 Firefly 3 Moth"
    expect desk.is_visible("3. Moth")
    tab.click("Call sheets")
    expect tab.texts(css(".call-sheet :is(h2, .cue)")).join(" ") == "Dee 2 3 Eli 1 Fay 3"
    expect tab.texts(css(".call-sheet small")) == ["10 min since your previous routine ended"]

    list = choosing(day.office, "Dee", "Eli")
    expect list.texts(css(".replaced :is(b, small)"))
      == ["Firefly", "Stays in Junior Solo", "Moth", "Stays in Junior Duo/Trio"]
    expect list.is_visible("The show would end 4 min later.")
  })
}

test "a routine from an earlier contest has no place in the order" with scenarios {
  play(() => {
    show = one_solo_after_publishing()
    (office, ann, earlier) = (show.office, show.ann, show.id("Firefly"))
    office.send(Server.contest.create(showcase_on("2027-04-01")))
    (a, _) = (enter(ann, "A", "Ava"), enter(ann, "B", "Bea"))
    moving = each(Server.running_order.move(earlier, a), Server.running_order.move(a, earlier))
    expect office.send(moving) fails e and e.message == "That routine was in an earlier contest."
    expect titles_for(ann) == "A B"
  })
}

test "the order marks what has been danced" with scenarios, test_tabs {
  play(() => {
    ((_, ann), jo) = (open_studio(), judge("jo"))
    (first, _) = (enter(ann, "A", "Ava"), enter(ann, "B", "Bea"))
    wait_for_the_day()
    give_score(jo, first, 80)
    expect ann.open_tab("/order").texts(css(".act small")) == ["Jazz · Ann · Danced", "Jazz · Ann"]
  })
}

test "everyone else can only read the order" with scenarios, test_tabs {
  play(() => {
    (_, ann) = open_studio()
    (id, other) = (enter(ann, "A", "Ava"), each(copy ann, judge("jo")))
    tab = other.open_tab("/order")
    expect tab.texts(css(".act b")) == ["A"] and not tab.is_visible("Arrange by age")
    expect other.send(Server.running_order.arrange()) fails e and e.kind is :forbidden
    expect other.send(Server.running_order.move(id, none)) fails e and e.kind is :forbidden
  })
}
