// Scenes in which someone tries to enter a routine once scoring has begun.
import tasks
import test_tabs { css }
import server/scenarios { becomes_true, wait }
import ./entries
import ./main { play }
import ./routines { Details }
import ./scoring
import ./studio {
  add_to_cast, card, cast_of, enter, entries_closed, give_score, names_in, proposed, publishing,
  recast, seen_by, two_solos_on_the_day,
}

with scenarios

test "a form that was open when scoring began is refused, but the director can still enter"
    with test_tabs {
  play(() => {
    day = two_solos_on_the_day()
    tab = day.ann.open_tab("/routines/new")
    tab.type("Title", "Moth")
    add_to_cast(tab, "Fay")
    give_score(day.jo, day.id("Firefly"), 80)
    wait(each(0s, 15s))  // The page may or may not have heard of it by then.
    tab.click("Enter it")
    expect tab.has_text(css("form"), entries_closed)
    expect day.ann.send(Server.entries.list()).size == 2

    day.bo.send(recast(day.bo, day.id("Comet"), "Fay"))
    expect names_in(day.bo, day.id("Comet")) == "Fay"
    day.bo.send(Server.routines.withdraw(seen_by(day.bo, day.id("Comet"))))
    _ = enter(day.office, "Late", "Fay")
    expect day.ann.send(Server.entries.list()).map(it => Text(it.title)) == ["Firefly", "Late"]
  })
}

test "a teacher's screens say that entries have closed, and nobody else's do" with test_tabs {
  play(() => {
    (day, address) = (two_solos_on_the_day(), each("/", "/routines", "/routines/new"))
    (tab, link) = (day.bo.open_tab(address), css("a[href='/routines/new']"))
    links = if address == "/routines/new" { 0 } else { 1 }
    expect tab.count(link) == links and not tab.is_visible(entries_closed)
    give_score(day.jo, day.id("Firefly"), 80)
    expect becomes_true(15s, () => tab.is_visible(entries_closed)) and tab.count(link) == 0

    desk = day.office.open_tab(address, browser: "office")
    expect desk.count(link) == links and not desk.is_visible(entries_closed)
    expect not day.jo.open_tab("/", browser: "tablet").is_visible(entries_closed)

    // The director couldn't help by then.
    give_score(day.jo, day.id("Comet"), 75)
    day.office.send(publishing(day.office))
    expect becomes_true(15s, () => not tab.is_visible(entries_closed))
  })
}

test "of the first score and an entry that are sent at once, the entry is saved or told why not" {
  play(() => {
    day = two_solos_on_the_day()
    (cast, division) = cast_of(day.ann, "Fay")
    sends = [
      day.jo.new_call(Server.scoring.score(seen_by(day.jo, day.id("Firefly")), card(80))),
      day.ann.new_call(Server.routines.enter(proposed(cast, division), Details {
        title: "Moth",
        style: :tap,
      })),
    ]
    simulate(only: [], () => {
      replies = tasks.map_index(2, i => sends[i].send())
      is_entered = replies[1].status() == 200
      expect replies[0].status() == 200 and (is_entered or replies[1].contains(entries_closed))
      expect day.ann.send(Server.entries.list()).size == if is_entered { 3 } else { 2 }
    })
  })
}
