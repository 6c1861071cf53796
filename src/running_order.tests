import test_tabs { css }
import server/scenarios { TestClient }
import ./contest { showcase_on }
import ./entries
import ./main { play }
import ./people { judge }
import ./results { after_the_show }
import ./routines
import ./studio { enter, give_score, open_studio, seen_by, wait_for_the_day }

fn titles_for(viewer: TestClient) -> Text {
  viewer.send(Server.entries.list()).map(entry => Text(entry.title)).join(" ")
}

test "arranging puts each act on once, and never an older group before a younger" (
  acts: List<Act>,
) {
  order = arranged(acts)
  expect order.size == acts.size
  for act in acts {
    expect order.count(it => it == act) == acts.count(it => it == act)
  }

  groups = order.map(act => Int(act.division.age_group))
  expect groups == groups.sorted()
}

test "the director arranges the show, which gives a dancer a rest" with scenarios, test_tabs {
  play(() => {
    (office, ann) = open_studio()
    _ = (enter(ann, "A", "Jun"), enter(ann, "B", "Dee"), enter(ann, "C", "Dee Eli"))
    _ = (enter(ann, "D", "Cal Fay"), enter(ann, "E", "Ava"))
    tab = office.open_tab("/order")
    expect tab.texts(css(".act b")) == ["A", "B", "C", "D", "E"]
    expect tab.texts(css(".quick-change")) == ["Quick change for Dee"]

    tab.click("Arrange by age")
    tab.click("Arrange it")
    expect tab.texts(css(".act b")) == ["E", "B", "D", "C", "A"]
    expect tab.texts(css(".cue")) == ["1", "2", "3", "4", "5"]
    expect tab.count(css(".quick-change")) == 0
  })
}

test "the director moves a routine with the keys" with scenarios, test_tabs {
  play(() => {
    (office, ann) = open_studio()
    _ = (enter(ann, "A", "Ava"), enter(ann, "B", "Bea"), enter(ann, "C", "Cal"))
    tab = office.open_tab("/order")
    tab.focus(css("main li:first-child button"))
    for key in ["space", "down", "space"] { tab.press(key) }
    expect tab.texts(css(".act b")) == ["B", "A", "C"] and titles_for(ann) == "B A C"
  })
}

test "the order outlasts a withdrawal, and a late entry goes last" with scenarios {
  play(() => {
    (office, ann) = open_studio()
    (a, b, c) = (enter(ann, "A", "Ava"), enter(ann, "B", "Bea"), enter(ann, "C", "Cal"))
    office.send(Server.running_order.move(c, a))
    ann.send(Server.routines.withdraw(seen_by(ann, b)))
    _ = enter(ann, "D", "Dee")
    expect titles_for(ann) == "C A D"
    expect office.send(Server.running_order.move(a, b)) fails e
      and e.message == "That routine has been withdrawn."
    office.send(Server.running_order.move(c, none))
    expect titles_for(ann) == "A D C"
  })
}

test "a routine from an earlier contest has no place in the order" with scenarios {
  play(() => {
    (office, ann, _, earlier) = after_the_show()
    office.send(Server.contest.create(showcase_on("2027-04-01")))
    (a, _) = (enter(ann, "A", "Ava"), enter(ann, "B", "Bea"))
    moving = each(Server.running_order.move(earlier, a), Server.running_order.move(a, earlier))
    expect office.send(moving) fails e and e.message == "That routine was in an earlier contest."
    expect titles_for(ann) == "A B"
  })
}

test "the order marks what has been danced" with scenarios, test_tabs {
  play(() => {
    ((_, ann), jo) = (open_studio(), judge("jo"))
    (first, _) = (enter(ann, "A", "Ava"), enter(ann, "B", "Bea"))
    wait_for_the_day()
    give_score(jo, first, 80)
    expect ann.open_tab("/order").texts(css(".act small")) == ["Jazz · Ann · Danced", "Jazz · Ann"]
  })
}

test "everyone else can only read the order" with scenarios, test_tabs {
  play(() => {
    (_, ann) = open_studio()
    (id, other) = (enter(ann, "A", "Ava"), each(copy ann, judge("jo")))
    tab = other.open_tab("/order")
    expect tab.texts(css(".act b")) == ["A"] and not tab.is_visible("Arrange by age")
    expect other.send(Server.running_order.arrange()) fails e and e.kind is :forbidden
    expect other.send(Server.running_order.move(id, none)) fails e and e.kind is :forbidden
  })
}
