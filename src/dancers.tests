import test_tabs { BrowserTab, css }
import unicode
import server/saved_state
import server/scenarios { TestClient }
import ./contest
import ./main { play }
import ./pasted_roster
import ./roles { Role }
import ./state { sample_state }
import ./studio {
  Apostrophe, Gap, born, cells, dancer_id, day, find_dancer, judge, removing, set_up_contest,
  showcase_on, teacher,
}

test "the director adds, corrects and removes a dancer" with scenarios, test_tabs {
  play(() => {
    tab = set_up_contest().open_tab("/dancers")
    expect tab.is_visible("Nobody is on the roster yet.")
    tab.click("Add a dancer")
    tab.type("Full name", "Mia Park")
    tab.type("Date of birth", "2015-03-02")
    tab.click("Add")
    tab.click("Done")

    // She's 11 today, and turns 12 on the day of the contest.
    expect cells(tab) == ["Mia Park", "12", "Teen", "Mar 2, 2015"]

    tab.click("Edit Mia Park")
    tab.type("Date of birth", "2015-03-03")
    tab.click("Save")
    expect cells(tab) == ["Mia Park", "11", "Junior", "Mar 3, 2015"]

    tab.click("Remove Mia Park")
    tab.click("Remove")
    expect tab.is_visible("Nobody is on the roster yet.")
  })
}

test "a teacher is sent ages but no birth dates, and a judge neither" with scenarios, test_tabs {
  play(() => {
    office = set_up_contest()
    _ = office.send(Server.dancers.add(born("Mia", "2015-07-19")))
    _ = office.send(Server.dancers.add(born("Leo", "2020-11-30")))
    tab = teacher("ann").open_tab("/dancers")
    expect cells(tab) == ["Leo", "6", "Mini", "Mia", "11", "Junior"]
    expect not tab.received_text().contains("2015-07") and not tab.is_visible("Add a dancer")
    expect judge("jo").send(Server.dancers.list()) fails e and e.kind is :forbidden
  })
}

test "a teacher can't change the roster" with scenarios {
  play(() => {
    (office, ann, mia) = (set_up_contest(), teacher("ann"), born("Mia", "2015-07-19"))
    id = office.send(Server.dancers.add(mia))
    expect ann.send(Server.dancers.add(born("Leo", "2020-11-30"))) fails e and e.kind is :forbidden
    expect ann.send(Server.dancers.update(id, Edit.of(mia, mia))) fails e and e.kind is :forbidden
    expect ann.send(removing(ann, "Mia")) fails e and e.kind is :forbidden
  })
}

test "a repeated name or an unlikely birth date is refused" with scenarios {
  play(() => {
    office = set_up_contest()
    for name in ["Mia Park", "Sam van ’t Hof"] {
      _ = office.send(Server.dancers.add(born(name, "2015-07-19")))
    }

    leo = born("Leo", "2005-03-02")
    leo_id = office.send(Server.dancers.add(leo))

    (details, reason) = each(
      (born("MIA PARK", "2016-01-01"), "is already on the roster"),
      (born("Mia  Park", "2011-01-01"), "is already on the roster"),
      (born("Sam van ‘t Hof", "2015-07-19"), "is already on the roster"),
      (born("Zoe", "2027-03-02"), "in the future"),
      (born("Zoe", "2005-03-01"), "Check the year"),
    )
    expect office.send(Server.dancers.add(details)) fails e and e.message.contains(reason)
    expect office.send(Server.dancers.update(leo_id, Edit.of(leo, details))) fails e
      and e.message.contains(reason)
  })
}

data Spelling {
  gap: Gap,
  apostrophe: Apostrophe,
  is_capitals: Bool,
  is_decomposed: Bool,
  is_padded: Bool,
}

fn Spelling.of(self, given_name: Str) -> Text {
  var name = "{given_name}{@gap.text}O{@apostrophe.text}Néill"
  if @is_capitals { name = unicode.upper(name) }
  if @is_decomposed { name = unicode.nfd(name) }
  if @is_padded { "{@gap.text}{name}{@gap.text}" } else { name }
}

type Route = added | renamed | pasted

test "a name is taken just when it reads like another, however it's typed or sent" (
  first: Spelling,
  second: Spelling,
  route: Route,
) with scenarios {
  set_time_limit(2m)
  play(() => {
    (office, leo) = (set_up_contest(), born("Leo", "2016-01-01"))
    _ = office.send(Server.dancers.add(born(first.of("Mia"), "2015-07-19")))
    leo_id = office.send(Server.dancers.add(leo))
    for given_name in ["Mia", "Mía"] {
      details = born(second.of(given_name), "2016-01-01")
      reply = match route {
        :added => office.post_call(Server.dancers.add(details))
        :renamed => office.post_call(Server.dancers.update(leo_id, Edit.of(leo, details)))
        :pasted => office.post_call(Server.pasted_roster.add("{details.name}\t2016-01-01"))
      }

      expect if given_name == "Mia" {
        reply.contains("is already on the roster")
      } else {
        reply.status() == 200
      }
    }
  })
}

test "every apostrophe is the same one, but a name keeps the one that was typed" with scenarios {
  play(() => {
    (office, fay) = (set_up_contest(), born("Fay", "2015-06-01"))
    mia = born("Mia O{each(Apostrophe.all).text}Brien", "2015-03-24")
    (mia_id, fay_id) = (office.send(Server.dancers.add(mia)), office.send(Server.dancers.add(fay)))
    for apostrophe in Apostrophe.all {
      twin = born("Mia O{apostrophe.text}Brien", "2015-03-24")
      replies = [
        office.post_call(Server.dancers.add(twin)),
        office.post_call(Server.pasted_roster.add("{twin.name}, 2015-03-24")),
        office.post_call(Server.dancers.update(fay_id, Edit.of(fay, twin))),
      ]
      expect replies.all(reply => reply.contains("is already on the roster"))
    }

    _ = office.send(Server.dancers.add(born("Mia OBrien", "2015-03-24")))
    respelled = born("Mia O\u{2bc}Brien", "2015-03-24")
    _ = office.send(Server.dancers.update(mia_id, Edit.of(mia, respelled)))
    expect dancer_id(office, respelled.name) == mia_id
  })
}

test "names that an earlier release let in can still be corrected and removed" {
  var db = sample_state()
  var tx = saved_state.fake_tx("di", day("2027-03-02").start_of_day(), Role.director.rank())
  director = access.writer(tx)

  // Each is saved with its name for an id.
  saved = ["Sam van ’t Hof", "Sam van ‘t Hof", "Zoe Park 2015-03-24"]
  for name in saved { db.add_dancer(director, name, name, day("2023-09-01")) }
  for name in saved {
    corrected = born(name, "2015-03-24")
    expect update(edit db, edit tx, name, Edit.of(born(name, "2023-09-01"), corrected)) == corrected
  }

  (leaving, staying) = each((saved[0], saved[1]), (saved[1], saved[0]))
  remove(edit db, edit tx, Seen.of(dancer(db, leaving) else panic("both are listed")))
  renaming = Edit.of(born(saved[2], "2015-03-24"), born("Zoe Park", "2015-03-24"))
  _ = update(edit db, edit tx, saved[2], renaming)
  expect saved.filter_map(id => dancer(db, id)).map(it => Text(it.name))
    == [Text(staying), "Zoe Park"]
}

test "ages follow the contest date when it moves" with scenarios {
  play(() => {
    office = set_up_contest()
    _ = office.send(Server.dancers.add(born("Mia", "2015-07-19")))
    later = Edit.of(showcase_on("2027-03-02"), showcase_on("2027-07-19"))
    _ = office.send(Server.contest.update(later))
    expect find_dancer(office, "Mia").dancer.age == 12
  })
}
