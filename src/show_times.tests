// Scenes about the timetable: its settings, its advice on a cast, and the call sheets.
import test_tabs { BrowserTab, css }
import server/scenarios { becomes_true }
import ./account { joined }
import ./breaks
import ./dancers
import ./main { play }
import ./running_order
import ./studio {
  add_to_cast, born, dancer_id, enter, five_routines_the_day_before, four_routines_on_the_day,
  give_score, names_in, recast, times_for, two_solos_on_the_day,
}

with scenarios, test_tabs

fn set_timing(tab: BrowserTab, label: Str, value: Str) {
  tab.click("Timing")
  tab.type(label, value)
  tab.click("Save")
}

const changing = "Changing time, in minutes"

test "a routine waits for its dancers to change, by the director's settings" {
  play(() => {
    show = four_routines_on_the_day()
    expect times_for(show.ann)
      == "Firefly 10:00:00, Comet 10:03:00, Pair 10:10:30, Storm 10:14:30, end 10:17:30"
    tab = show.office.open_tab("/order")
    expect tab.texts(css(".clock")) == ["10:00", "10:03", "10:10", "10:14"]
    expect tab.texts(css(".length")) == ["2:00 long", "2:30 long", "3:00 long", "3:00 long"]
    expect tab.texts(css(".wait")) == ["Waits 4 min for Dee and Eli"]
    expect tab.texts(css(".totals dd")) == ["10:00", "10:17", "4 min"]

    set_timing(tab, changing, "4")
    expect tab.texts(css(".wait")) == ["Waits 3 min for Eli"]
    set_timing(tab, changing, "1")
    expect tab.count(css(".wait")) == 0 and times_for(show.ann).ends_with("end 10:13:30")
    set_timing(tab, "Changeover, in seconds", "300")
    expect tab.texts(css(".totals dd")) == ["10:00", "10:25", "0 min"]
  })
}

test "a time on the next day is marked, and doesn't hold up scoring" {
  play(() => {
    show = four_routines_on_the_day()
    tab = show.office.open_tab("/order")
    set_timing(tab, "Start", "23:50")
    expect tab.texts(css(".clock")) == ["23:50", "23:53", "00:00 next day", "00:04 next day"]
    expect times_for(show.jo).contains("Pair 24:00:30")
    give_score(show.jo, show.id("Pair"), 80)
    tab.visit("/routines/{show.id("Pair")}")
    expect tab.texts(css(".on-at")) == ["On at 00:00 next day · Waits 4 min for Dee and Eli"]
  })
}

test "a setting that's out of range is refused with its range" {
  play(() => {
    show = four_routines_on_the_day()
    tab = show.office.open_tab("/order")
    if each(true, false) {
      set_timing(tab, "Changeover, in seconds", each("301", "-1"))
      expect tab.has_text(css(".field-error"), "from 0 to 300 seconds")
    } else {
      set_timing(tab, changing, each("31", "-1"))
      expect tab.has_text(css(".field-error"), "from 0 to 30 minutes")
    }

    expect times_for(show.ann).ends_with("end 10:17:30")
  })
}

test "a change of cast says what it would do to the show, and then every screen follows" {
  play(() => {
    show = four_routines_on_the_day()
    desk = show.jo.open_tab("/scoring/{show.id("Storm")}")
    tab = show.ann.open_tab("/routines/{show.id("Storm")}/cast")
    expect tab.is_visible("It wouldn't wait, and the show would end at the same time.")
    add_to_cast(tab, "Eli")
    tab.click("Remove: Jun, 15")
    expect tab.is_visible("This would move it from Senior Solo to Junior Solo.")
    expect tab.is_visible("It would wait 4 min for Eli, and the show would end 4 min later.")
    tab.click("Cancel")

    tab.visit("/routines/{show.id("Pair")}/cast")
    add_to_cast(tab, "Fay")
    tab.click("Remove: Eli, 10")
    expect tab.is_visible("With this cast, it stays in Junior Duo/Trio.")
    expect tab.is_visible("It would wait 30 s for Dee, and the show would end 3 min 30 s earlier.")
    tab.click("Save")

    expect times_for(show.ann).ends_with("Storm 10:11:00, end 10:14:00")
    tab.visit("/order")
    expect tab.texts(css(".clock")) == ["10:00", "10:03", "10:07", "10:11"]
    tab.visit("/routines/{show.id("Storm")}")
    expect tab.texts(css(".on-at")) == ["On at 10:11"]
    tab.visit("/order/sheets?dancer={dancer_id(show.ann, "Jun")}")
    expect tab.texts(css(".clock")) == ["10:11"]
    expect becomes_true(15s, () => desk.is_visible("On at 10:11"))
    expect desk.is_visible("10:11 · Senior Solo")
  })
}

test "a swap says what it would do to the show before it's saved" {
  play(() => {
    show = four_routines_on_the_day()
    tab = show.ann.open_tab("/routines/{show.id("Storm")}")
    tab.click("Swap Jun")
    tab.click("Eli, 10")
    expect tab.is_visible("Move it to Junior Solo?")
    expect tab.is_visible(
      "Storm would no longer compete in Senior Solo. It would wait 4 min for Eli, and the show would end 4 min later."
    )
    tab.click("Cancel")
    expect names_in(show.ann, show.id("Storm")) == "Jun"

    tab.visit("/routines/{show.id("Pair")}")
    tab.click("Swap Eli")
    tab.click("Fay, 11")
    expect tab.is_visible(
      "It stays in Junior Duo/Trio. It would wait 30 s for Dee, and the show would end 3 min 30 s earlier."
    )
    expect names_in(show.ann, show.id("Pair")) == "Dee Eli"
    tab.click("Save")
    expect names_in(show.ann, show.id("Pair")) == "Dee Fay"
  })
}

test "a swap that's declined leaves the stand-ins open, and the next one asks afresh" {
  play(() => {
    ann = two_solos_on_the_day().ann
    tab = ann.open_tab("/routines/{enter(ann, "Pair", "Dee Eli")}")
    expect tab.is_visible("On at 10:12")
    warning = "Pair would no longer compete in Junior Duo/Trio. It wouldn't wait, and the show would end 4 min earlier."
    tab.click("Swap Eli")
    tab.click("Jun, 15")
    expect tab.is_visible("Move it to Teen Duo/Trio?") and tab.is_visible(warning)
    tab.click("Cancel")
    tab.click("Go on without them")
    expect tab.is_visible("Move it to Junior Solo?") and tab.is_visible(warning)
    tab.click("Save and move it")
    expect tab.is_visible("The cast is saved. It competes in Junior Solo.")
    expect tab.is_visible("On at 10:08") and tab.texts(css(".rivals a")) == ["Firefly", "Comet"]
  })
}

test "a swap doesn't undo a change that was made while its advice was being read" {
  play(() => {
    show = four_routines_on_the_day()
    tab = show.ann.open_tab("/routines/{show.id("Pair")}")
    tab.click("Swap Eli")
    tab.click("Fay, 11")
    show.office.send(recast(show.office, show.id("Pair"), "Dee Eli Gus"))
    expect becomes_true(15s, () => tab.count(css(".cast li")) == 3)
    tab.click("Save")
    expect names_in(show.ann, show.id("Pair")) == "Dee Eli Gus"
  })
}

test "anyone with a role gets a sheet for each dancer who is on" {
  play(() => {
    show = four_routines_on_the_day()
    tab = each(show.office, show.ann, show.bo, show.jo).open_tab("/order")
    tab.click("Call sheets")
    expect tab.texts(css(".call-sheet h2")) == ["Dee", "Eli", "Jun"]
    expect tab.texts(css(".call-sheet small"))
      == ["8 min 30 s since your previous routine ended", "5 min since your previous routine ended"]

    tab.click("Just this one: Dee")
    expect tab.texts(css(".call-sheet hgroup > *")) == ["Dee", "Spring Showcase · March 2, 2027"]
    expect tab.texts(css(".cue")) == ["1", "3"]
    expect tab.texts(css(".call-sheet b")) == ["Firefly", "Pair"]
    expect tab.texts(css(".clock")) == ["10:00", "10:10"]
  })
}

test "waits and gaps are written in hours, minutes and seconds, and a length isn't" {
  play(() => {
    show = five_routines_the_day_before()
    expect times_for(show.ann).ends_with("end 10:21:30")
    (order, sheets) = (show.ann.open_tab("/order"), show.ann.open_tab("/order/sheets"))
    expect order.texts(css(".wait")) == ["Waits 4 min for Dee and Eli"]
    expect order.texts(css(".totals dd")) == ["10:00", "10:21", "4 min"]
    sheets.click("Just this one: Dee")
    expect gaps(sheets) == ["8 min 30 s", "5 min"]

    lunch = show.office.send(Server.breaks.add(breaks.Details { title: "Lunch", minutes: 60 }))
    show.office.send(Server.running_order.move(lunch, show.id("Pair")))
    order.reload()
    expect order.texts(css(".totals dd")) == ["10:00", "11:16", "0 min"]
    expect order.texts(css(".length"))[1] == "2:30 long"
    sheets.reload()
    expect gaps(sheets) == ["1 h 3 min 30 s", "5 min"]
    sheets.click("All the sheets")
    sheets.click("Just this one: Eli")
    expect gaps(sheets) == ["1 h", "5 min"]
  })
}

fn gaps(sheets: BrowserTab) -> List<Text> {
  sheets.texts(css(".call-sheet small")).map(text => {
    Text(text.strip_suffix(" since your previous routine ended") else panic("not a gap: {text}"))
  })
}

test "the sheets go by name, whatever its capitals and accents" {
  play(() => {
    show = four_routines_on_the_day()
    for name in ["Émile", "abe"] {
      _ = show.office.send(Server.dancers.add(born(name, "2017-06-01")))
    }

    _ = enter(show.ann, "Trio", "Émile Ava abe")
    expect show.jo.open_tab("/order/sheets").texts(css(".call-sheet h2"))
      == ["abe", "Ava", "Dee", "Eli", "Émile", "Jun"]
  })
}

test "someone with no role gets no timetable and no sheet" {
  play(() => {
    _ = four_routines_on_the_day()
    newcomer = joined("new")
    expect newcomer.send(Server.running_order.current()) fails e and e.kind is :forbidden
    tab = newcomer.open_tab(each("/order", "/order/sheets"))
    expect tab.is_visible("You've joined. The director will give you a role soon.")
  })
}
