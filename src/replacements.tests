// What the server does with a replacement.
import calls { Edit, ExportCall }
import tasks
import server/scenarios { TestClient }
import ./account { joined }
import ./main { play }
import ./running_order
import ./breaks
import ./studio {
  as_entered, cast_of, casts_for, clearing, correct_birth_date, dancer_id, enter,
  five_routines_the_day_before, give_score, open_studio, previewed, publishing, recast, removing,
  replacing, resizing, seen_by, snack, teacher, unseen_by, wait_for_the_day,
}

with scenarios

fn listed(shown: Preview) -> List<Text> {
  shown.lines.map(it => match it.change.proposal?.division {
    some(division) => "{it.title}: {it.change.lineup.division.label()} to {division.label()}"
    none => "{it.title}: {if it.was_scored { "scored" } else { "has them" }}"
  })
}

test "a preview has the dancer's routines in running order, and how the show's end would move" {
  play(() => {
    show = five_routines_the_day_before()
    expect previewed(show.office, "Dee", "Fay").shift == 0
    expect previewed(show.office, "Dee", "Jun").shift == 480

    // Storm would wait 4 minutes for Eli, and then Trio would too.
    expect previewed(show.office, "Jun", "Eli").shift == 480

    // Trio would wait 4 minutes for Cal after Storm.
    expect previewed(show.office, "Jun", "Cal").shift == 240

    show.office.send(Server.running_order.move(show.id("Trio"), show.id("Pair")))
    expect listed(previewed(show.office, "Dee", "Jun")) == [
      "Firefly: Junior Solo to Senior Solo",
      "Trio: Junior Duo/Trio to Teen Duo/Trio",
      "Pair: Junior Duo/Trio to Teen Duo/Trio",
    ]
  })
}

test "a preview leaves alone a routine that has the stand-in, or was ever scored" {
  play(() => {
    show = five_routines_the_day_before()
    wait_for_the_day()
    give_score(show.jo, show.id("Firefly"), 80)
    if each(false, true) { show.office.send(clearing(show.office, show.id("Firefly"))) }
    expect listed(previewed(show.office, "Dee", "Cal"))
      == ["Firefly: scored", "Pair: Junior Duo/Trio to Junior Duo/Trio", "Trio: has them"]
    expect previewed(show.office, "Ava", "Cal").lines.is_empty()
  })
}

test "a stand-in has to be someone else on the roster" {
  play(() => {
    office = five_routines_the_day_before().office
    dee = dancer_id(office, "Dee")
    expect office.send(Server.replacements.preview(dee, each(dee, "nobody"))) fails e
      and e.kind is :invalid
  })
}

test "only the director replaces a dancer, even one who is in just a teacher's own routine" {
  play(() => {
    show = five_routines_the_day_before()
    (absent, stand_in) = each(("Dee", "Fay"), ("Jun", "Ivy"))
    (absent_id, stand_in_id) = (dancer_id(show.office, absent), dancer_id(show.office, stand_in))
    call = replacing(show.office, absent, stand_in)
    for outsider in [show.ann, show.bo, show.jo, joined("new")] {
      expect outsider.send(call) fails e and e.kind is :forbidden
      expect outsider.send(Server.replacements.preview(absent_id, stand_in_id)) fails e
        and e.kind is :forbidden
    }

    expect casts_for(show.office) == as_entered
  })
}

test "a scored routine keeps its cast, even if the score was cleared, and the rest are saved" {
  play(() => {
    show = five_routines_the_day_before()
    wait_for_the_day()
    give_score(show.jo, show.id("Pair"), 80)
    if each(false, true) { show.office.send(clearing(show.office, show.id("Pair"))) }
    show.office.send(replacing(show.office, "Dee", "Jun"))
    expect casts_for(show.office) == "Jun, Eli, Dee Eli, Jun, Cal Jun Eli"
  })
}

test "nothing is replaced once the results are published" {
  play(() => {
    show = five_routines_the_day_before()
    call = replacing(show.office, "Dee", "Fay")
    wait_for_the_day()
    for entry in show.jo.send(Server.entries.list()) { give_score(show.jo, entry.id, 80) }
    show.office.send(publishing(show.office))
    expect show.office.send(call) fails e and e.message.contains("have been published")
    expect casts_for(show.office) == as_entered
  })
}

test "the director gets no notice for a routine of their own" {
  play(() => {
    show = five_routines_the_day_before()
    _ = enter(show.office, "Finale", "Jun")
    show.office.send(replacing(show.office, "Jun", "Ava"))
    expect unseen_by(show.office).is_empty()
    expect unseen_by(show.bo) == ["Storm: Senior Solo to Mini Solo"]
  })
}

type Upset =
  | dancer_added
  | dancer_taken_out
  | left_alone_recast
  | entered
  | withdrawn
  | scored
  | absent_reborn
  | stand_in_reborn

// Cal is in Trio already, so the list leaves that alone.
test "nothing is saved if the list's routines, casts or divisions have changed" (upset: Upset) {
  play(() => {
    show = five_routines_the_day_before()
    (office, ann, bo) = (show.office, show.ann, show.bo)
    wait_for_the_day()
    call = replacing(office, "Dee", "Cal")
    match upset {
      :dancer_added => ann.send(recast(ann, show.id("Pair"), "Dee Eli Fay"))
      :dancer_taken_out => ann.send(recast(ann, show.id("Pair"), "Fay Eli"))
      :left_alone_recast => bo.send(recast(bo, show.id("Trio"), "Cal Dee Fay"))
      :entered => _ = enter(bo, "Spark", "Dee")
      :withdrawn => ann.send(Server.routines.withdraw(seen_by(ann, show.id("Pair"))))
      :scored => give_score(show.jo, show.id("Pair"), 80)
      :absent_reborn => correct_birth_date(office, "Dee", "2014-06-01")
      :stand_in_reborn => correct_birth_date(office, "Cal", "2017-06-01")
    }

    before = casts_for(office)
    expect office.send(call) fails e and e.code == "changed_elsewhere"
    expect casts_for(office) == before
    office.send(replacing(office, "Dee", "Cal"))
    expect casts_for(office).starts_with("Cal, Eli, ")
  })
}

test "nothing is saved if the stand-in has left the roster" {
  play(() => {
    office = five_routines_the_day_before().office
    call = replacing(office, "Dee", "Fay")
    office.send(removing(office, "Fay"))
    expect office.send(call) fails e and e.message == "That stand-in is no longer on the roster."
    expect casts_for(office) == as_entered
  })
}

test "a change to the order, the times or another routine doesn't stop it, and is kept" {
  play(() => {
    show = five_routines_the_day_before()
    call = replacing(show.office, "Dee", "Fay")
    show.office.send(Server.running_order.move(show.id("Trio"), show.id("Firefly")))
    _ = show.office.send(Server.breaks.add(snack()))
    _ = show.ann.send(resizing(show.ann, show.id("Pair"), "4:00"))
    show.ann.send(recast(show.ann, show.id("Comet"), "Gus"))
    show.office.send(call)
    expect casts_for(show.office) == "Cal Fay Eli, Fay, Gus, Fay Eli, Jun"
    expect "{show.ann.send(Server.entries.one(show.id("Pair"))).entry.length}" == "4:00"
  })
}

test "a list that has been tampered with is refused" {
  play(() => {
    show = five_routines_the_day_before()
    fair = previewed(show.office, "Dee", "Fay").replacement
    (first_two, trio) = (fair.changes[..2], fair.changes[2])
    (cast, division) = cast_of(show.office, "Gus")
    stranger = Proposal { routine_id: show.id("Trio"), cast, division }
    unfair: List<List<Change>> = [
      [],
      first_two,
      first_two + [Change { ..trio, proposal: none }],
      first_two + [Change { ..trio, proposal: stranger }],
      fair.changes + previewed(show.office, "Jun", "Fay").replacement.changes,
    ]

    for changes in unfair {
      call = Server.replacements.save(Seen.of(Replacement { ..fair, changes }))
      expect show.office.send(call) fails e and e.code == "changed_elsewhere"
    }

    expect casts_for(show.office) == as_entered
  })
}

// The shared scene's judges would make each run longer, so that fewer orders were tried.
test "of two replacements and a cast change that are sent at once, one is saved in full" {
  play(() => {
    (office, ann) = open_studio()
    bo = teacher("Bo")
    _ = (enter(ann, "Firefly", "Dee", length: "2:00"), enter(ann, "Comet", "Eli", length: "2:30"))
    _ = (enter(ann, "Pair", "Dee Eli"), enter(bo, "Storm", "Jun"))
    trio = enter(bo, "Trio", "Cal Dee Eli")
    sends = [
      office.new_call(replacing(office, "Dee", "Fay")),
      office.new_call(replacing(office, "Eli", "Gus")),
      bo.new_call(recast(bo, trio, "Cal Dee")),
    ]

    outcomes = [
      "Fay, Eli, Fay Eli, Jun, Cal Fay Eli",
      "Dee, Gus, Dee Gus, Jun, Cal Dee Gus",
      "Dee, Eli, Dee Eli, Jun, Cal Dee",
    ]

    simulate(only: [], () => {
      replies = tasks.map_index(3, i => sends[i].send())
      expect replies.count(reply => reply.contains("changed_elsewhere")) == 2
      winner = replies.find_where(reply => reply.status() == 200) else panic("one is saved")
      expect casts_for(office) == outcomes[winner]
    })
  })
}
