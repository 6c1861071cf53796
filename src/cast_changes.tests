// Scenes in which a cast changes, often while someone else is changing something too.
import tasks
import test_tabs { css }
import server/scenarios { becomes_true, wait }
import ./main { play }
import ./routines { Details }
import ./studio {
  add_to_cast, cast_of, correct_birth_date, enter, entry_of, judge, names_in, open_studio, proposed,
  recast, seen_by, teacher,
}

with scenarios

test "a teacher is warned before a cast change moves a routine" with test_tabs {
  play(() => {
    (_, ann) = open_studio()
    id = enter(ann, "Firefly", "Fay Gus")
    tab = ann.open_tab("/routines/{id}")
    tab.click("Change the cast")
    add_to_cast(tab, "Eli")
    expect tab.is_visible("With this cast, it stays in Junior Duo/Trio.")
    add_to_cast(tab, "Ivy")
    expect tab.is_visible("This would move it from Junior Duo/Trio to Junior Small Group.")
    tab.click("Remove: Fay, 11")
    expect tab.is_visible("This would move it from Junior Duo/Trio to Teen Duo/Trio.")
    expect tab.texts(css(".change")) == ["Joining: Eli and Ivy", "Leaving: Fay"]
    expect names_in(ann, id) == "Fay Gus"

    tab.click("Save and move it")
    expect tab.texts(css(".division h2")) == ["Teen Duo/Trio"]
      and names_in(ann, id) == "Gus Eli Ivy"
  })
}

test "a routine shows which substitutions would move it, and asks before one does" with test_tabs {
  play(() => {
    (_, ann) = open_studio()
    id = enter(ann, "Firefly", "Bea Cal Dee Eli")
    tab = ann.open_tab("/routines/{id}")

    // These add up to 34, and a total of 36 or a dancer of 12 makes it Junior.
    expect tab.texts(css(".cast small")) == [
      "Stays put with a stand-in aged 6",
      "Stays put with a stand-in aged 6",
      "Stays put with a stand-in aged 6",
      "Stays put with a stand-in aged 6–11",
    ]

    tab.click("Swap Eli")
    expect tab.texts(css(".outcome h3")) == [
      "Stays in Petite Small Group",
      "Moves to Petite Duo/Trio",
      "Moves to Junior Small Group",
      "Moves to Teen Small Group",
    ]
    expect tab.texts(css(".outcome button")).join(" / ")
      == "Ava, 6 / Fay, 11 / Go on without them / Gus, 12 / Hal, 13 / Ivy, 14 / Jun, 15"
    tab.click("Fay, 11")
    expect names_in(ann, id) == "Bea Cal Dee Fay"

    tab.click("Swap Bea")
    tab.click("Jun, 15")
    expect tab.is_visible("Move it to Teen Small Group?")
    tab.click("Cancel")
    expect names_in(ann, id) == "Bea Cal Dee Fay"
    tab.click("Go on without them")
    tab.click("Save and move it")
    expect tab.texts(css(".division h2")) == ["Junior Duo/Trio"]
      and names_in(ann, id) == "Cal Dee Fay"
  })
}

test "a cast can't be emptied" with test_tabs {
  play(() => {
    (_, ann) = open_studio()
    tab = ann.open_tab("/routines/{enter(ann, "Firefly", "Fay")}/cast")
    tab.click("Remove: Fay, 11")
    tab.click("Save")
    expect tab.is_visible("Choose at least one dancer.")
  })
}

test "an open editor takes in someone else's change, and stops once to say so" with test_tabs {
  play(() => {
    (office, ann) = open_studio()
    id = enter(ann, "Firefly", "Dee Eli")
    tab = ann.open_tab("/routines/{id}/cast")
    add_to_cast(tab, "Fay")
    office.send(recast(office, id, "Dee Eli Cal"))
    expect becomes_true(15s, () => tab.is_visible("Save and move it"))
    tab.click("Save and move it")
    expect tab.has_text(css("body"), "has changed since") and names_in(ann, id) == "Dee Eli Cal"
    tab.click("Save and move it")
    expect names_in(ann, id) == "Dee Eli Cal Fay"
  })
}

test "a change that looked harmless is refused if a corrected age makes it a move" {
  play(() => {
    (office, ann) = open_studio()
    id = enter(ann, "Firefly", "Eli")
    as_previewed = recast(ann, id, "Fay")
    correct_birth_date(office, "Fay", "2015-01-06")
    expect ann.send(as_previewed) fails e and e.message.contains("would now be in Teen Solo")
    expect entry_of(ann, id).division.label() == "Junior Solo"
  })
}

test "a cast that was chosen for one routine can't be saved in another" {
  play(() => {
    (_, ann) = open_studio()
    (first, second) = (enter(ann, "Firefly", "Dee"), enter(ann, "Moth", "Eli"))
    (cast, division) = cast_of(ann, "Jun")
    for_first = proposed(cast, division, routine_id: first)
    refusal = "That cast was chosen for another routine."
    for stray in [for_first, proposed(cast, division)] {
      expect ann.send(Server.routines.change_cast(seen_by(ann, second), stray)) fails e
        and e.message == refusal
    }

    expect ann.send(Server.routines.enter(for_first, Details {
      title: "Nova",
      style: :tap,
    })) fails e and e.message == refusal
  })
}

test "of two changes that are sent at once, one is saved and the other is told" {
  play(() => {
    (office, ann) = open_studio()
    id = enter(ann, "Firefly", "Eli")
    sends = [ann.new_call(recast(ann, id, "Ava")), office.new_call(recast(office, id, "Jun"))]
    simulate(only: [], () => {
      replies = tasks.map_index(2, i => sends[i].send())
      expect replies.count(reply => reply.status() == 200) == 1
      expect replies.count(reply => reply.contains("changed since you saw it")) == 1
      expect names_in(ann, id) == if replies[0].status() == 200 { "Ava" } else { "Jun" }
    })
  })
}

test "a cast is saved without complaint if the reply is lost" with test_tabs {
  play(() => {
    (_, ann) = open_studio()
    id = enter(ann, "Firefly", "Dee Eli")
    tab = ann.open_tab("/routines/{id}/cast")
    add_to_cast(tab, "Fay")
    tab.set_network(each(:lost_request(1), :lost_reply(1)))
    tab.click("Save")
    wait(45s)
    expect tab.address() == "/routines/{id}" and names_in(ann, id) == "Dee Eli Fay"
  })
}

test "only its teacher or the director changes a cast" with test_tabs {
  play(() => {
    ((_, ann), bo) = (open_studio(), teacher("Bo"))
    id = enter(ann, "Firefly", "Dee")
    expect not bo.open_tab("/routines/{id}").is_visible("Change the cast")
    expect each(bo, judge("jo")).send(recast(ann, id, "Eli")) fails e and e.kind is :forbidden
  })
}
