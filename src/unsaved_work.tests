// Scenes in which someone leaves a form before they've saved it.
import test_tabs { css }
import server/scenarios
import ./main { play }
import ./people { judge }
import ./routines { add_to_cast }
import ./studio { enter, open_studio, wait_for_the_day }

with scenarios, test_tabs

test "a judge's marks outlast a look at the next routine" {
  play(() => {
    ((_, ann), jo) = (open_studio(), judge("jo"))
    (first, _) = (enter(ann, "A", "Dee"), enter(ann, "B", "Eli"))
    wait_for_the_day()
    tab = jo.open_tab("/scoring/{first}")
    tab.type("Technique slider", "31")
    tab.click(css(".queue li:last-child a"))
    expect tab.value("Technique") == ""
    tab.click(css(".queue li:first-child a"))
    expect tab.value("Technique") == "31"
  })
}

test "a new routine's cast outlasts a look at the roster" {
  play(() => {
    tab = open_studio().1.open_tab("/routines/new")
    add_to_cast(tab, "Dee Eli")
    tab.click("Dancers")
    tab.back()
    expect tab.texts(css(".division h2")) == ["Junior Duo/Trio"]
  })
}
