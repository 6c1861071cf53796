// Scenes in which someone changes their mind about a stand-in, on a slow connection.
import test_server { NetworkMode }
import test_tabs { BrowserTab, css }
import server/scenarios { consistently, wait }
import ./main { play }
import ./studio { choosing, enter, names_in, open_studio, recast }

with scenarios, test_tabs

// Presses a stand-in's button. The page then asks for the timetable before it sends the swap.
fn pick_slowly(tab: BrowserTab, stand_in: Str, lookup: Duration) {
  tab.set_network(:late_reply(lookup), only: "running_order/current")
  tab.click(stand_in)
}

test "a swap that hasn't been sent yet is stopped by keeping the cast" {
  play(() => {
    (_, ann) = open_studio()
    id = enter(ann, "Firefly", "Dee")
    tab = ann.open_tab("/routines/{id}")
    tab.click("Swap Dee")
    pick_slowly(tab, "Fay, 11", 2s)
    wait(500ms)
    tab.click("Keep the cast")
    wait(1m)
    expect names_in(ann, id) == "Dee"
  })
}

test "a swap that has been sent doesn't offer to keep the cast" {
  play(() => {
    (_, ann) = open_studio()
    id = enter(ann, "Firefly", "Dee")
    tab = ann.open_tab("/routines/{id}")
    tab.click("Swap Dee")
    pick_slowly(tab, "Fay, 11", 2s)
    tab.set_network(each(:late_request(2s), :late_reply(2s)), only: "change_cast")
    wait(2500ms)
    expect tab.is_disabled("Keep the cast")
    wait(1m)
    expect names_in(ann, id) == "Fay" and not tab.is_visible("Keep the cast")
  })
}

type Tenths = Int where 0 <= it <= 60

// Fay is saved at one press, and Jun asks first.
table StandIn | button: Str | cast: Str {
  fay         | "Fay, 11"   | "Fay"
  jun         | "Jun, 15"   | "Jun"
}

type Fault = late_request | late_reply | lost_request | lost_reply

fn Fault.mode(self) -> NetworkMode {
  match self {
    :late_request => :late_request(3s)
    :late_reply => :late_reply(3s)
    :lost_request => :lost_request(2)
    :lost_reply => :lost_reply(2)
  }
}

type WayOut = button | escape

// Returns whether the dialog closed.
fn try_to_leave(tab: BrowserTab, way: WayOut, button: Str) -> Bool {
  match way {
    :button => if tab.is_enabled(button) { tab.click(button) }
    :escape => tab.press("escape")
  }

  not tab.is_visible(button)
}

test "whenever the stand-ins are closed the cast is kept, and otherwise the swap is saved" (
  stand_in: StandIn,
  lookup: Tenths,
  fault: Fault,
  pause: Tenths,
  way: WayOut,
) {
  set_time_limit(2m)
  play(() => {
    (_, ann) = open_studio()
    id = enter(ann, "Firefly", "Dee")
    tab = ann.open_tab("/routines/{id}")
    tab.click("Swap Dee")
    pick_slowly(tab, stand_in.button, 100ms * lookup)
    tab.set_network(fault.mode(), only: "change_cast", optional: true)
    wait(100ms * pause)
    if tab.is_visible("Save and move it") { tab.click("Save and move it") }
    is_kept = tab.is_visible("Keep the cast") and try_to_leave(tab, way, "Keep the cast")
    wait(1m)
    expect names_in(ann, id) == if is_kept { "Dee" } else { stand_in.cast }
    expect tab.count(css("dialog[open]")) == 0
  })
}

test "a swap that may have been saved doesn't offer to keep the cast, however long it takes" {
  play(() => {
    (_, ann) = open_studio()
    id = enter(ann, "Firefly", "Dee")
    tab = ann.open_tab("/routines/{id}")
    tab.click("Swap Dee")
    pick_slowly(tab, "Fay, 11", 1s)
    tab.set_network(each(:lost_request(500), :lost_reply(500)))
    wait(2s)
    expect consistently(
      1m,
      () => not (tab.is_visible("Keep the cast") and tab.is_enabled("Keep the cast")),
    )
    expect tab.has_text(css("body"), "may or may not have been saved")
  })
}

test "the cast can be kept again once a swap has been refused" {
  play(() => {
    (office, ann) = open_studio()
    id = enter(ann, "Firefly", "Dee")
    tab = ann.open_tab("/routines/{id}")
    tab.click("Swap Dee")
    pick_slowly(tab, "Fay, 11", 1s)
    office.send(recast(office, id, "Dee Eli"))
    wait(1m)
    tab.click("Keep the cast")
    expect names_in(ann, id) == "Dee Eli" and not tab.is_visible("Keep the cast")
  })
}

test "a swap isn't saved after the cast is kept on a later visit to the routine" {
  play(() => {
    (_, ann) = open_studio()
    id = enter(ann, "Firefly", "Dee")
    tab = ann.open_tab("/routines")
    tab.click("Firefly")
    tab.click("Swap Dee")
    pick_slowly(tab, "Fay, 11", 1500ms)
    tab.back()
    tab.forward()
    tab.click("Swap Dee")
    tab.click("Keep the cast")
    wait(1m)
    expect names_in(ann, id) == "Dee"
  })
}

test "a replacement is saved just when its dialog can't be closed first" (way: WayOut) {
  play(() => {
    (office, ann) = open_studio()
    id = enter(ann, "Firefly", "Dee")
    tab = choosing(office, "Dee", "Fay")
    tab.set_network(each(:late_request(3s), :late_reply(3s)))
    tab.click("Save")
    wait(1s)
    if each(false, true) { tab.type("Stand-in", "E") }
    is_canceled = try_to_leave(tab, way, "Cancel")
    wait(1m)
    expect names_in(ann, id) == if is_canceled { "Dee" } else { "Fay" }
  })
}
