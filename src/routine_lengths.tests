// Scenes in which a routine is given a length.
import test_tabs { css }
import server/scenarios
import ./main { play }
import ./studio {
  add_to_cast, clearing, entry_of, four_routines_on_the_day, give_score, open_studio, resizing,
}

with scenarios

test "a length is entered and edited with the title, and has to be in range" with test_tabs {
  play(() => {
    tab = open_studio().1.open_tab("/routines/new")
    expect tab.value("Length") == "3:00"
    tab.type("Title", "Firefly")
    add_to_cast(tab, "Dee")
    tab.type("Length", "0:29")
    tab.click("Enter it")
    expect tab.has_text(css(".field-error"), "from 0:30 to 10:00")
    tab.type("Length", "0:30")
    tab.click("Enter it")
    expect tab.has_text(css("main > header"), "0:30 long")

    tab.click("Edit details")
    tab.type("Length", "10:01")
    tab.click("Save")
    expect tab.has_text(css(".field-error"), "from 0:30 to 10:00")
    tab.type("Length", "10:00")
    tab.click("Save")
    expect tab.has_text(css("main > header"), "10:00 long")
  })
}

test "the server refuses a length that's out of range, whatever a page sends" {
  play(() => {
    show = four_routines_on_the_day()
    sent = show.ann.post(
      "/_calls/routines/enter",
      `{"details":{"title":"Moth","style":"tap","length":"` + each("0:29", "10:01") + `"}}`,
    )
    expect sent.status() == 400 and sent.contains("from 0:30 to 10:00")
  })
}

test "only its teacher or the director changes a length" {
  play(() => {
    show = four_routines_on_the_day()
    expect each(show.bo, show.jo).send(resizing(show.bo, show.id("Firefly"), "4:00")) fails e
      and e.kind is :forbidden
    _ = each(show.ann, show.office).send(resizing(show.ann, show.id("Firefly"), "4:00"))
    expect entry_of(show.bo, show.id("Firefly")).length.seconds == 240
  })
}

test "a score locks the length but not the title, even if it's cleared" with test_tabs {
  play(() => {
    show = four_routines_on_the_day()
    give_score(show.jo, show.id("Comet"), 80)
    if each(false, true) { show.office.send(clearing(show.office, show.id("Comet"))) }
    editor = each(show.ann, show.office)
    expect editor.send(resizing(editor, show.id("Comet"), "2:31")) fails e
      and e.message == "That routine has been scored, so its length is locked at 2:30."

    tab = editor.open_tab("/routines/{show.id("Comet")}")
    tab.click("Edit details")
    expect tab.attribute(css("input[aria-label=Length]"), "readonly") is not none
    tab.type("Title", "Meteor")
    tab.click("Save")
    saved = entry_of(editor, show.id("Comet"))
    expect saved.title == "Meteor" and saved.length.seconds == 150
  })
}
