// Scenes in which someone leaves a form before they've saved it.
import test_tabs { BrowserTab, css }
import server/scenarios { wait }
import ./account { sign_in_by_form }
import ./entries
import ./main { play }
import ./studio {
  add_to_cast, card, enter, give_score, judge, names_in, open_studio, wait_for_the_day,
}

with scenarios, test_tabs

test "a judge's marks outlast a look at the next routine" {
  play(() => {
    ((_, ann), jo) = (open_studio(), judge("jo"))
    (first, _) = (enter(ann, "A", "Dee"), enter(ann, "B", "Eli"))
    wait_for_the_day()
    tab = jo.open_tab("/scoring/{first}")
    tab.type("Technique slider", "31")
    tab.click(css(".queue li:last-child a"))
    expect tab.value("Technique") == ""
    tab.click(css(".queue li:first-child a"))
    expect tab.value("Technique") == "31"
  })
}

test "a new routine's cast outlasts a look at the roster" {
  play(() => {
    tab = open_studio().1.open_tab("/routines/new")
    add_to_cast(tab, "Dee Eli")
    tab.click("Dancers")
    tab.back()
    expect tab.texts(css(".division h2")) == ["Junior Duo/Trio"]
  })
}

type Detour = reload | back | link

fn take_detour(tab: BrowserTab, detour: Detour) {
  address = tab.address()
  wait(2s)
  match detour {
    :reload => tab.reload()
    :back => {
      tab.click("Order")
      tab.back()
    }
    :link => {
      tab.click("Order")
      tab.visit(address)
    }
  }
}

// In each test below, what's saved after any detour is all that was made before it.
test "a judge's card is kept, whether it's new or a correction" (detour: Detour) {
  play(() => {
    ((_, ann), jo) = (open_studio(), judge("jo"))
    (id, is_correction) = (enter(ann, "A", "Dee"), each(false, true))
    wait_for_the_day()
    if is_correction { give_score(jo, id, 50) }
    tab = jo.open_tab("/scoring/{id}")
    tab.type("Technique", "40")
    tab.type("Performance slider", "30")
    tab.type("Choreography slider", "12")
    tab.type("A few words for the dancers", "Lovely arms.")
    take_detour(tab, detour)
    tab.click(if is_correction { "Correct the score" } else { "Save and go on" })
    expect jo.send(Server.entries.one(id)).card == card(82, "Lovely arms.")

    tab.visit("/scoring/{id}")
    expect not tab.is_visible("Discard")
  })
}

test "a new routine is kept until it's entered" (detour: Detour) {
  play(() => {
    (_, ann) = open_studio()
    tab = ann.open_tab("/routines/new")
    tab.type("Title", "Firefly")
    tab.type("Style", "tap")
    add_to_cast(tab, "Eli Dee")
    take_detour(tab, detour)
    tab.click("Enter it")
    [entry] = ann.send(Server.entries.list()) else panic("one is entered")
    expect (entry.title, entry.style) == ("Firefly", :tap) and names_in(ann, entry.id) == "Eli Dee"

    tab.visit("/routines/new")
    expect tab.value("Title") == "" and tab.is_visible("Choose a dancer to find out")
  })
}

test "a change of cast is kept with its warning" (detour: Detour) {
  play(() => {
    (_, ann) = open_studio()
    id = enter(ann, "Firefly", "Dee Eli")
    tab = ann.open_tab("/routines/{id}/cast")
    add_to_cast(tab, "Jun")
    tab.click("Remove: Dee, 9")
    take_detour(tab, detour)
    expect tab.is_visible("This would move it from Junior Duo/Trio to Teen Duo/Trio.")
    tab.click("Save and move it")
    expect names_in(ann, id) == "Eli Jun"

    tab.click("Change the cast")
    expect tab.count(css(".change")) == 0
  })
}

test "Cancel throws a chosen cast away" {
  play(() => {
    (_, ann) = open_studio()
    tab = ann.open_tab("/routines/{enter(ann, "Firefly", "Dee")}/cast")
    if each(true, false) { tab.visit("/routines/new") }
    address = tab.address()
    add_to_cast(tab, "Jun")
    wait(2s)
    tab.click("Cancel")
    tab.visit(address)
    expect not tab.is_visible("Remove: Jun, 15")
  })
}

test "signing out erases a judge's unsaved marks" {
  play(() => {
    ((_, ann), jo) = (open_studio(), judge("jo"))
    id = enter(ann, "A", "Dee")
    wait_for_the_day()
    tab = jo.open_tab("/scoring/{id}")
    tab.type("Technique slider", "31")
    wait(2s)
    tab.set_allowed(:dialogs, true)
    tab.click("Sign out")
    sign_in_by_form(tab, "jo", "a-password")
    tab.visit("/scoring/{id}")
    expect tab.value("Technique") == ""
  })
}

test "a routine whose reply was lost doesn't come back ready to enter again" {
  play(() => {
    (_, ann) = open_studio()
    tab = ann.open_tab("/routines/new")
    tab.type("Title", "Firefly")
    add_to_cast(tab, "Dee")
    tab.set_network(:lost_reply(50))
    tab.click("Enter it")
    tab.set_network(:ok)
    tab.reload()
    expect ann.send(Server.entries.list()).size == 1
    expect tab.value("Title") == "" and tab.is_visible("It was saved")
  })
}
