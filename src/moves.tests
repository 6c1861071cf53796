import calls { Edit }
import test_tabs { css }
import server/scenarios { TestClient, wait }
import ./main { play }
import ./studio { dancer_id, enter, open_studio, recast, teacher, unseen_by }

with scenarios

test "correcting a birth date warns the director, and then tells the teacher" with test_tabs {
  play(() => {
    ((office, ann), bo) = (open_studio(), teacher("Bo"))
    _ = (enter(ann, "Firefly", "Fay"), enter(bo, "Duet", "Fay Eli"), enter(bo, "Moth", "Eli"))
    desk = office.open_tab("/dancers")
    desk.click("Edit Fay")
    desk.type("Date of birth", "2015-01-06")
    wait(1s)
    expect desk.texts(css(".moves li")) == ["Firefly, from Junior Solo to Teen Solo"]
    expect unseen_by(ann).is_empty()
    desk.click("Save")

    tab = ann.open_tab("/", browser: "phone")
    expect tab.texts(css(".moved p"))
      == ["Firefly has moved from Junior Solo to Teen Solo, after a change by the director."]
    expect unseen_by(bo).is_empty()
    tab.click("Got it: Firefly")
    expect tab.count(css(".moved")) == 0
  })
}

test "moving the contest past everyone's birthday warns the director" with test_tabs {
  play(() => {
    (office, ann) = open_studio()
    _ = (enter(ann, "A", "Ava"), enter(ann, "B", "Dee"), enter(ann, "C", "Fay Gus"))
    desk = office.open_tab("/contest")
    desk.type("Date", "2027-05-31")
    wait(1s)
    expect desk.count(css(".moves")) == 0
    desk.type("Date", "2027-06-01")
    wait(1s)
    expect desk.texts(css(".moves li"))
      == ["A, from Mini Solo to Petite Solo", "C, from Junior Duo/Trio to Teen Duo/Trio"]
    desk.click("Save")
    expect unseen_by(ann) == ["A: Mini Solo to Petite Solo", "C: Junior Duo/Trio to Teen Duo/Trio"]
  })
}

test "a teacher is told of the director's cast change, and not of their own" {
  play(() => {
    (office, ann) = open_studio()
    id = enter(ann, "Firefly", "Fay")
    ann.send(recast(ann, id, "Gus"))
    expect unseen_by(ann).is_empty()
    office.send(recast(office, id, "Jun"))
    expect unseen_by(ann) == ["Firefly: Teen Solo to Senior Solo"]

    // Nobody can dismiss it for her, and a second move isn't dismissed with the first.
    first = Seen.of(copy ann.send(Server.moves.unseen())[0])
    expect office.send(Server.moves.acknowledge(first)) fails e and e.kind is :forbidden
    office.send(recast(office, id, "Ava"))
    expect ann.send(Server.moves.acknowledge(first)) fails e and e.code == "changed_elsewhere"
  })
}

test "a teacher can't use the director's previews to find a birthday" {
  play(() => {
    (_, ann) = open_studio()
    (fay, guess) = (dancer_id(ann, "Fay"), Date.parse("2027-06-01"))
    expect ann.send(Server.moves.if_held_on(guess)) fails e and e.kind is :forbidden
    expect ann.send(Server.moves.if_born_on(fay, guess)) fails e and e.kind is :forbidden
  })
}
