import tasks
import test_tabs { css }
import time { TimeOfDay }
import server/scenarios { TestClient, kill, start }
import ../share/timetable { Settings, usual_settings }
import ./contest
import ./main { play }
import ./routines
import ./running_order
import ./studio {
  enter, four_routines_on_the_day, give_score, publishing, removing, resizing, seen_by, showcase_on,
  snack, times_for, timing,
}

with scenarios

test "the director adds, moves, edits and removes a break" with test_tabs {
  play(() => {
    show = four_routines_on_the_day()
    tab = show.office.open_tab("/order")
    tab.click("Add a break")
    tab.type("Title", "Snack")
    for minutes in ["0", "121"] {
      tab.type("Minutes", minutes)
      tab.click("Add")
      expect tab.has_text(css(".field-error"), "from 1 to 120 minutes")
    }

    tab.type("Minutes", "10")
    tab.click("Add")
    id = show.office.send(Server.running_order.current()).rows[4].id
    show.office.send(Server.running_order.move(id, show.id("Pair")))
    expect times_for(show.jo)
      == "Firefly 10:00:00, Comet 10:03:00, Snack 10:05:30, Pair 10:15:30, Storm 10:19:30, end 10:22:30"
    tab.reload()
    expect tab.texts(css(".cue")) == ["1", "2", "3", "4"] and tab.count(css(".wait")) == 0
    expect show.jo.open_tab("/scoring/{show.id("Pair")}").is_visible("3. Pair")
    expect show.bo.open_tab("/order/sheets").texts(css(".cue")) == ["1", "3", "2", "3", "4"]

    tab.click("Edit Snack")
    tab.type("Minutes", "2")
    tab.click("Save")
    expect tab.texts(css(".wait")) == ["Waits 3 min for Eli"]
    expect times_for(show.jo).contains("Pair 10:10:30")

    show.ann.send(Server.routines.withdraw(seen_by(show.ann, show.id("Comet"))))
    if each(false, true) {
      kill()
      start([])
    }

    expect times_for(show.jo)
      == "Firefly 10:00:00, Snack 10:02:00, Pair 10:07:00, Storm 10:11:00, end 10:14:00"
    tab.reload()
    expect tab.texts(css(".cue")) == ["1", "2", "3"]
    expect tab.texts(css(".wait")) == ["Waits 3 min for Dee"]

    tab.click("Remove Snack")
    tab.click("Remove")
    expect tab.texts(css(".act b")) == ["Firefly", "Pair", "Storm"]
    expect show.office.send(Server.running_order.move(show.id("Pair"), id)) fails e
      and e.message == "That break has been removed."
  })
}

// Tries each change to the settings and to a break, and expects this refusal.
fn expect_refused(caller: TestClient, id: Str, reason: Str) {
  longer = Edit.of(snack(), Details { title: "Lunch", minutes: 45 })
  quicker = Settings { ..usual_settings, changeover_seconds: 0 }
  for reply in [
    caller.post_call(timing(caller, quicker)),
    caller.post_call(Server.breaks.add(snack())),
    caller.post_call(Server.breaks.update(id, longer)),
    caller.post_call(Server.breaks.remove(Seen.of(ListedBreak { id, details: snack() }))),
    caller.post_call(Server.running_order.move(id, none)),
    caller.post_call(Server.running_order.arrange()),
  ] {
    expect reply.status() >= 400 and reply.contains(reason)
  }
}

test "only the director changes a setting or a break" with test_tabs {
  play(() => {
    show = four_routines_on_the_day()
    id = show.office.send(Server.breaks.add(snack()))
    other = each(show.ann, show.jo)
    expect_refused(other, id, "Only the director can do that.")
    tab = other.open_tab("/order")
    expect tab.is_visible("Snack")
    for button in ["Timing", "Add a break", "Edit Snack", "Remove Snack"] {
      expect not tab.is_visible(button)
    }
  })
}

test "publishing fixes every time, and the next contest starts afresh" with test_tabs {
  play(() => {
    show = four_routines_on_the_day()
    office = show.office
    id = office.send(Server.breaks.add(snack()))
    two_pm = TimeOfDay { hour: 14, minute: 0, second: 0, ms: 0 }
    _ = office.send(timing(office, Settings { ..usual_settings, start: two_pm }))
    for routine in [show.id("Firefly"), show.id("Comet"), show.id("Pair"), show.id("Storm")] {
      give_score(show.jo, routine, 80)
    }

    office.send(publishing(office))
    expect_refused(office, id, "The results have been published")
    expect office.send(resizing(office, show.id("Pair"), "4:00")) fails e
      and e.message.contains("The results have been published")

    office.send(removing(office, "Eli"))
    expect times_for(show.jo)
      == "Firefly 14:00:00, Comet 14:03:00, Pair 14:10:30, Storm 14:14:30, Snack 14:17:30, end 14:27:30"
    tab = show.ann.open_tab("/order/sheets")
    expect tab.texts(css(".call-sheet h2")) == ["Dee", "Jun"]

    office.send(Server.contest.create(showcase_on("2027-04-01")))
    tab.reload()
    expect tab.is_disabled("Print all")
    _ = enter(show.ann, "Moth", "Dee")
    expect times_for(show.jo) == "Moth 10:00:00, end 10:03:00"
    expect office.send(Server.breaks.remove(Seen.of(ListedBreak { id, details: snack() }))) fails e
      and e.kind is :not_found
    tab.visit("/routines/{show.id("Pair")}")
    expect tab.is_visible("On at 14:10")
  })
}

test "a break that has been edited since it was shown isn't removed" {
  play(() => {
    office = four_routines_on_the_day().office
    id = office.send(Server.breaks.add(snack()))
    _ = office.send(Server.breaks.update(id, Edit.of(snack(), Details {
      title: "Lunch",
      minutes: 120,
    })))

    expect office.send(Server.breaks.remove(Seen.of(ListedBreak { id, details: snack() }))) fails e
      and e.message.contains("changed since")
    expect times_for(office).ends_with("Lunch 10:17:30, end 12:17:30")
  })
}

test "a break, a setting and a length that are sent at once are all kept" {
  play(() => {
    show = four_routines_on_the_day()
    sends = [
      show.office.new_call(Server.breaks.add(snack())),
      show.office.new_call(timing(show.office, Settings { ..usual_settings, changing_minutes: 0 })),
      show.ann.new_call(resizing(show.ann, show.id("Firefly"), "1:00")),
    ]
    simulate(only: [], () => {
      expect tasks.map_index(3, i => sends[i].send()).all(reply => reply.status() == 200)
      expect times_for(show.jo)
        == "Firefly 10:00:00, Comet 10:02:00, Pair 10:05:30, Storm 10:09:30, Snack 10:12:30, end 10:22:30"
    })
  })
}
