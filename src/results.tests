import calls { Edit, ExportCall }
import test_tabs { BrowserTab, css }
import server/scenarios { TestClient, becomes_true }
import ../share/divisions { place }
import ./contest
import ./dancers
import ./entries
import ./main { play }
import ./moves
import ./pasted_roster
import ./routines
import ./routines { Details }
import ./running_order
import ./scoring
import ./state { Cast }
import ./studio {
  card, correct_birth_date, dancer_id, day, enter, entry_of, give_score, judge, names_in,
  one_solo_after_publishing, open_studio, proposed, publishing, removing, showcase_on, standings,
  teacher, wait_for_the_day,
}

with scenarios

test "every routine gets its band, and a division of several gets a winner" with test_tabs {
  play(() => {
    ((office, ann), jo) = (open_studio(), judge("jo"))
    totals = [
      ("A", "Jun", 99), ("B", "Dee", 60), ("C", "Eli", 69), ("D", "Ava Bea", 85),
      ("E", "Ava Bea", 84),
    ]
    wait_for_the_day()
    entered = totals.map(((title, names, total)) => (enter(ann, title, names), total))
    last = enter(ann, "F", "Ava Bea")
    for (id, total) in entered { give_score(jo, id, total) }

    desk = office.open_tab("/results")
    expect desk.texts(css(".podium")).size == 3 and desk.is_disabled("Publish the results")
    expect standings(desk, "Mini Duo/Trio") == "D, Gold 85, E, Silver 84, F, Not scored"
    expect desk.texts(css(".podium h2 small")) == ["Winner to come", "Only entry"]
    expect desk.texts(css("[aria-label='Mini Duo/Trio'] h2 small")) == ["Winner to come"]
    expect desk.has_text(css(".alert"), "1 routine is still to be scored.")

    tab = ann.open_tab("/results", browser: "phone")
    give_score(jo, last, 85)
    expect becomes_true(15s, () => desk.is_enabled("Publish the results"))
    expect tab.is_visible("The results will be here once the director has published them.")
    desk.click("Publish the results")
    desk.click("Publish")

    expect becomes_true(15s, () => tab.count(css(".podium")) == 3)
    expect tab.texts(css(".placing a")) == ["D", "F", "E", "C", "B", "A"]
    expect standings(tab, "Mini Duo/Trio")
      == "D, Joint winner, Gold 85, F, Joint winner, Gold 85, E, Silver 84"
    expect standings(tab, "Junior Solo") == "C, Winner, Bronze 69, B, Bronze 60"
    expect tab.texts(css(".placing small")).join(", ")
      == "Ava and Bea, Ava and Bea, Ava and Bea, Eli, Dee, Jun"
    expect standings(tab, "Senior Solo") == "A, Gold 99"
  })
}

test "a trio is listed by its dancers, and a group by its teacher" with test_tabs {
  play(() => {
    (office, ann) = open_studio()
    _ = (enter(ann, "A", "Dee Eli Fay"), enter(ann, "B", "Dee Eli Fay Gus"))
    expect office.open_tab("/results").texts(css(".placing small"))
      == ["Dee, Eli, and Fay", "4 dancers · Ann"]
  })
}

test "only the director publishes, and only the complete results that they saw" {
  play(() => {
    ((office, ann), jo) = (open_studio(), judge("jo"))
    expect office.send(publishing(office)) fails e
      and e.message == "There are no results to publish yet."
    id = enter(ann, "Firefly", "Dee")
    expect office.send(publishing(office)) fails e
      and e.message.starts_with("Firefly hasn't been scored.")

    wait_for_the_day()
    give_score(jo, id, 80)
    as_seen = publishing(office)
    expect ann.send(as_seen) fails e and e.kind is :forbidden
    expect jo.send(as_seen) fails e and e.kind is :forbidden
    _ = jo.send(Server.scoring.correct(id, Edit.of(card(80), card(90))))
    expect office.send(as_seen) fails e and e.code == "changed_elsewhere"
  })
}

test "publishing is refused if a title, a style or the entries have changed since they were seen" {
  play(() => {
    ((office, ann), jo) = (open_studio(), judge("jo"))
    id = enter(ann, "Firefly", "Dee")
    wait_for_the_day()
    give_score(jo, id, 80)
    (as_seen, was) = (publishing(office), Details { title: "Firefly", style: :jazz })
    if each(true, false) {
      changed = each(Details { ..was, title: "Moth" }, Details { ..was, style: :tap })
      _ = ann.send(Server.routines.update(id, Edit.of(was, changed)))
    } else {
      give_score(jo, enter(office, "Late", "Eli"), 90)
    }

    expect office.send(as_seen) fails e and e.code == "changed_elsewhere"
  })
}

// Scores some routines that each have the same new cast, and returns the director.
fn score_big_numbers(routine_count: Int, cast_size: Int, name_length: Int) -> TestClient {
  ((office, ann), jo) = (open_studio(), judge("jo"))

  // A pasted name can't have a digit, so these are numbered with letters.
  letters = "abcdefghij"
  names = List.filled_by(cast_size, i => {
    "𠮷".repeat(name_length) + "{i}".bytes.map(digit => "{Char(letters[digit - '0'])}").join("")
  })

  _ = office.send(Server.pasted_roster.add(names.map(name => "{name}, 2015-06-01").join("\n")))
  roster = ann.send(Server.dancers.list()).filter(it => names.has(it.dancer.name))
  cast = Cast.of(roster.map(it => it.dancer.id)) else panic("each is listed once")
  division = place(roster.map(it => it.dancer.age))?.division else panic("the cast isn't empty")
  wait_for_the_day()
  details = Details { title: "Finale", style: :jazz }
  ids = List.filled_by(
    routine_count,
    _ => ann.send(Server.routines.enter(proposed(cast, division), details)),
  )
  for id in ids { give_score(jo, id, 80) }

  office
}

// The results are about 2.3 MB, which is more than a request may be.
test "a contest whose casts are very large can still be published" {
  set_time_limit(2m)
  play(() => {
    office = score_big_numbers(26, 200, 97)
    office.send(publishing(office))
    expect office.send(Server.results.of()).is_published
  })
}

type RoutineCount = Int where 1 <= it <= 5
type CastCount = Int where 1 <= it <= 40
type NameLength = Int where 1 <= it <= 98

test "publishing takes a few bytes for each routine, whoever is in it" (
  routine_count: RoutineCount,
  cast_size: CastCount,
  name_length: NameLength,
) {
  set_time_limit(2m)
  play(() => {
    office = score_big_numbers(routine_count, cast_size, name_length)
    expect office.new_call(publishing(office)).body.size <= 120 * routine_count
  })
}

test "nothing in a contest changes once its results are published" {
  play(() => {
    show = one_solo_after_publishing()
    (office, ann, jo, id) = (show.office, show.ann, show.jo, show.id("Firefly"))
    (details, held) = (Details { title: "Firefly", style: :jazz }, showcase_on("2027-03-02"))
    final = "The results have been published, so nothing in that contest can change."
    expect enter(ann, "Late", "Eli") fails e and e.message == final
    expect ann.send(Server.routines.update(id, Edit.of(details, details))) fails e
      and e.message == final
    expect jo.send(Server.scoring.correct(id, Edit.of(card(80), card(90)))) fails e
      and e.message == final
    expect office.send(Server.contest.update(Edit.of(held, held))) fails e and e.message == final
    expect office.send(Server.running_order.arrange()) fails e and e.message == final
    again: List<Verdict> = [Verdict { id, title: "Firefly", style: :jazz, total: 80 }]
    expect office.send(Server.results.publish(Seen.of(again))) fails e and e.message == final
  })
}

test "afterward, the roster can change without touching the results" {
  play(() => {
    show = one_solo_after_publishing()
    (office, ann, id) = (show.office, show.ann, show.id("Firefly"))
    older = "2011-06-01"
    expect office.send(Server.moves.if_born_on(dancer_id(office, "Dee"), day(older))).is_empty()
    correct_birth_date(office, "Dee", older)

    // Her new age would contradict the division that she danced in, so it isn't shown beside it.
    expect ann.send(Server.entries.one(id)).dancers.is_empty()
    expect entry_of(ann, id).division.label() == "Junior Solo"
    office.send(removing(office, "Dee"))
    expect names_in(ann, id) == "A former dancer"
      and entry_of(ann, id).division.label() == "Junior Solo"
  })
}

test "the judge's marks and comment go to the routine's own teacher" with test_tabs {
  play(() => {
    show = one_solo_after_publishing()
    (ann, bo, id) = (show.ann, show.bo, show.id("Firefly"))
    tab = ann.open_tab("/routines/{id}")
    expect tab.texts(css(".marks dd")) == ["40/40", "30/30", "10/30"]
    expect tab.is_visible("Lovely arms.") and tab.is_visible("Silver 80")
    expect not tab.is_visible("Edit details")
    expect bo.send(Server.entries.one(id)).card is none
  })
}

test "the next contest keeps the roster and the old results, and starts afresh" with test_tabs {
  play(() => {
    show = one_solo_after_publishing()
    (office, ann, jo, old_id) = (show.office, show.ann, show.jo, show.id("Firefly"))
    desk = office.open_tab("/contest")
    desk.type("Contest name", "Winter Gala")
    desk.type("Date", "2029-01-15")
    desk.click("Set up the contest")
    expect desk.texts(css(".tally span")) == ["0 routines", "0 dancers", "0 divisions"]

    // Dee is 11 by then, and Eli is 12.
    _ = enter(ann, "Icicle", "Dee")
    expect ann.send(Server.entries.one(old_id)).rivals.is_empty()
    expect entry_of(ann, enter(ann, "Snowfall", "Eli")).division.label() == "Teen Solo"
    expect jo.send(Server.scoring.correct(old_id, Edit.of(card(80), card(90)))) fails e
      and e.kind is :forbidden

    tab = ann.open_tab("/results", browser: "phone")
    expect tab.is_visible("The results will be here once the director has published them.")
    tab.click("Spring Showcase")
    expect standings(tab, "Junior Solo") == "Firefly, Silver 80" and tab.count(css(".podium")) == 1
    tab.click("Firefly")
    expect tab.is_visible("Lovely arms.")
  })
}

test "each dancer gets a certificate, from their teacher or the director" with test_tabs {
  play(() => {
    ((office, ann), bo, jo) = (open_studio(), teacher("Bo"), judge("jo"))
    wait_for_the_day()
    (firefly, moth) = (enter(ann, "Firefly", "Dee Eli"), enter(bo, "Moth", "Eli Fay"))
    give_score(jo, firefly, 84)
    give_score(jo, moth, 60)
    desk = office.open_tab("/results/1/certificates")
    expect desk.count(css(".certificate")) == 0
    office.send(publishing(office))
    desk.reload()
    expect desk.texts(css(".certificate h2")) == ["Dee", "Eli", "Eli", "Fay"]
    expect desk.texts(css(".certificate:first-child p")) == [
      "Spring Showcase · March 2, 2027",
      "earned Silver in “Firefly”",
      "Winner, Junior Duo/Trio",
    ]

    tab = bo.open_tab("/results", browser: "phone")
    tab.click("Certificates")
    expect tab.is_visible("2 certificates, two to a sheet")
    expect tab.texts(css(".certificate:last-child :is(h2, .award, .standing)"))
      == ["Fay", "earned Bronze in “Moth”", "Junior Duo/Trio"]
  })
}

test "a removed dancer stays in the results, but gets no certificate" with test_tabs {
  play(() => {
    ((office, ann), bo, jo) = (open_studio(), teacher("Bo"), judge("jo"))
    ids = [enter(ann, "Firefly", "Dee"), enter(bo, "Comet", "Eli"), enter(ann, "Pair", "Dee Fay")]
    wait_for_the_day()
    for id in ids { give_score(jo, id, 80) }
    office.send(publishing(office))
    office.send(removing(office, "Dee"))

    tab = ann.open_tab("/results")
    expect tab.texts(css(".placing :is(a, small)"))
      == ["Firefly", "A former dancer", "Comet", "Eli", "Pair", "A former dancer and Fay"]
    tab.click("Certificates")
    expect tab.is_visible("1 certificate, two to a sheet")
    expect tab.texts(css(".certificate :is(h2, .award)")) == ["Fay", "earned Silver in “Pair”"]
    desk = office.open_tab("/results/1/certificates", browser: "office")
    expect desk.texts(css(".certificate h2")) == ["Eli", "Fay"]

    office.send(removing(office, "Fay"))
    tab.reload()
    expect tab.is_visible("The dancers in these routines are no longer on the roster.")
    expect tab.count(css(".certificate")) == 0 and tab.is_disabled("Print")
  })
}
