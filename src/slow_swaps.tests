// Scenes in which someone changes their mind about a stand-in, on a slow connection.
import test_tabs { BrowserTab }
import server/scenarios { wait }
import ./main { play }
import ./studio { enter, names_in, open_studio }

with scenarios, test_tabs

// Presses a stand-in's button. The page then asks for the timetable before it sends the swap.
fn pick_slowly(tab: BrowserTab, stand_in: Str, lookup: Duration) {
  tab.set_network(:late_reply(lookup), only: "running_order/current")
  tab.click(stand_in)
}

test "a swap that hasn't been sent yet is stopped by keeping the cast" {
  play(() => {
    (_, ann) = open_studio()
    id = enter(ann, "Firefly", "Dee")
    tab = ann.open_tab("/routines/{id}")
    tab.click("Swap Dee")
    pick_slowly(tab, "Fay, 11", 2s)
    wait(500ms)
    tab.click("Keep the cast")
    wait(1m)
    expect names_in(ann, id) == "Dee"
  })
}

test "a swap that has been sent doesn't offer to keep the cast" {
  play(() => {
    (_, ann) = open_studio()
    id = enter(ann, "Firefly", "Dee")
    tab = ann.open_tab("/routines/{id}")
    tab.click("Swap Dee")
    pick_slowly(tab, "Fay, 11", 2s)
    tab.set_network(each(:late_request(2s), :late_reply(2s)), only: "change_cast")
    wait(2500ms)
    expect tab.is_disabled("Keep the cast")
    wait(1m)
    expect names_in(ann, id) == "Fay" and not tab.is_visible("Keep the cast")
  })
}
