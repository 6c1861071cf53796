import test_tabs { BrowserTab, css }
import server/scenarios { kill, start, wait }
import ./entries
import ./main { play }
import ./state { Cast }
import ./studio {
  add_to_cast, cast_of, cells, enter, entry_of, judge, open_studio, proposed, removing, seen_by,
  teacher,
}

test "a teacher enters a routine, and sees its division as they choose" with scenarios, test_tabs {
  play(() => {
    tab = open_studio().1.open_tab("/routines")
    expect tab.is_visible("No routines have been entered yet.")
    tab.click("Enter a routine")
    tab.type("Title", "Firefly")
    tab.type("Style", "hip_hop")
    tab.click("Enter it")
    expect tab.is_visible("Choose at least one dancer.")

    add_to_cast(tab, "Gus")
    expect tab.is_visible("Teen Solo")
    add_to_cast(tab, "Fay")
    expect tab.is_visible("Junior Duo/Trio")
    tab.click("Enter it")
    tab.visit("/routines")
    expect cells(tab) == ["Firefly", "Junior Duo/Trio", "Hip-hop", "Ann", "Gus, Fay"]
  })
}

test "routines are listed by division, and can be found by a dancer" with scenarios, test_tabs {
  play(() => {
    ((_, ann), bo) = (open_studio(), teacher("Bo"))
    _ = (enter(ann, "A", "Jun"), enter(bo, "B", "Ava Bea Cal Jun"), enter(ann, "C", "Ava"))
    tab = judge("jo").open_tab("/routines")
    expect tab.texts(css("tbody .badge.tinted")) == ["Mini Solo", "Teen Small Group", "Senior Solo"]
    expect not tab.is_visible("Enter a routine")
    tab.type("Search", "Cal")
    wait(1s)
    expect cells(tab) == ["B", "Teen Small Group", "Jazz", "Bo", "Ava, Bea, Cal, Jun"]
  })
}

test "a teacher can't choose the division, or a dancer who isn't on the roster" with scenarios {
  play(() => {
    (_, ann) = open_studio()
    ((cast, teen_solo), (_, mini_solo)) = (cast_of(ann, "Gus"), cast_of(ann, "Ava"))
    details = Details { title: "Firefly", style: :tap }
    expect ann.send(Server.routines.enter(proposed(cast, mini_solo), details)) fails e
      and e.message.contains("would now be in Teen Solo")
    expect ann.send(Server.routines.enter(proposed(["nobody"], teen_solo), details)) fails e
      and e.message == "Someone in that cast is no longer on the roster."
    expect judge("jo").send(Server.routines.enter(proposed(cast, teen_solo), details)) fails e
      and e.kind is :forbidden
  })
}

test "a cast has at least one dancer, and nobody twice" {
  expect Cast.of(["a", "b"]) is not none
  expect Cast.of([]) is none and Cast.of(["a", "b", "a"]) is none
}

test "a dancer who is in a routine stays on the roster" with scenarios {
  play(() => {
    (office, ann) = open_studio()
    _ = enter(ann, "Firefly", "Dee Eli")
    expect office.send(removing(office, "Eli")) fails e
      and e.message == "Eli is in the cast of Firefly, so they have to stay on the roster."
  })
}

test "a routine is entered once, even if it's sent again after a crash" with scenarios {
  play(() => {
    (_, ann) = open_studio()
    (cast, division) = cast_of(ann, "Dee")
    entering =
      Server.routines.enter(proposed(cast, division), Details { title: "Firefly", style: :tap })
    same_call = ann.with_header("idempotency-key", "k1")
    id = same_call.send(entering)
    kill()
    start([])
    expect same_call.send(entering) == id and ann.send(Server.entries.list()).size == 1
  })
}

test "a teacher renames a routine, and then withdraws it" with scenarios, test_tabs {
  play(() => {
    (_, ann) = open_studio()
    tab = ann.open_tab("/routines/{enter(ann, "Firefly", "Dee")}")
    tab.click("Edit details")
    tab.type("Title", "Glowworm")
    tab.type("Style", "ballet")
    tab.click("Save")
    expect tab.texts(css("header hgroup > *"))
      == ["Glowworm", "Ballet · 3:00 long · Ann Junior Solo"]

    tab.click("Withdraw")
    tab.click("Withdraw it")
    expect tab.address() == "/routines" and tab.is_visible("No routines have been entered yet.")
  })
}

test "another teacher can't change a routine, but the director can" with scenarios, test_tabs {
  play(() => {
    ((office, ann), other) = (open_studio(), each(teacher("Bo"), judge("jo")))
    id = enter(ann, "Firefly", "Dee")
    renaming =
      Edit.of(Details { title: "Firefly", style: :jazz }, Details { title: "Moth", style: :tap })
    expect not other.open_tab("/routines/{id}").is_visible("Edit details")
    expect other.send(Server.routines.update(id, renaming)) fails e and e.kind is :forbidden
    expect other.send(Server.routines.withdraw(seen_by(other, id))) fails e and e.kind is :forbidden

    _ = office.send(Server.routines.update(id, renaming))
    expect entry_of(ann, id).title == "Moth" and entry_of(ann, id).is_mine
  })
}
