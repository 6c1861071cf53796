import test_tabs { css }
import server/scenarios
import ./main { play }
import ./studio { enter, judge, open_studio, teacher }

test "a routine's screen explains its division, and draws its ages" with scenarios, test_tabs {
  play(() => {
    (_, ann) = open_studio()
    tab = ann.open_tab("/routines/{enter(ann, "Firefly", "Eli Gus Hal")}")
    expect tab.texts(css(".division h2")) == ["Junior Duo/Trio"]
    expect tab.texts(css(".reasons li")) == [
      "3 dancers make a Duo/Trio.",
      "Their average age is 11.66, which rounds down to 11. That's Junior.",
    ]
    expect tab.texts(css(".cast .age")) == [", 10", ", 12", ", 13"]
    expect tab.texts(css(".junior [data-age='10'] .dot")) == ["E"]
    expect tab.texts(css(".teen .dot")) == ["G", "H"]
    expect tab.texts(css(".average small")) == ["11"] and tab.texts(css(".chosen b")) == ["Junior"]
  })
}

test "a routine's screen says when its oldest dancer lifts it" with scenarios, test_tabs {
  play(() => {
    (_, ann) = open_studio()
    tab = ann.open_tab("/routines/{enter(ann, "Ducklings", "Ava Bea Jun Cal")}")
    expect tab.texts(css(".reasons li")) == [
      "4 dancers make a Small Group.",
      "Their average age is 9. That's Junior.",
      "But Jun is 15, which is Senior. A routine competes at most one age group below its oldest dancer, so this one goes up to Teen.",
    ]
    expect tab.texts(css(".average small")) == ["9"] and tab.texts(css(".chosen b")) == ["Teen"]
  })
}

test "a routine is up against the others of its own age and size" with scenarios, test_tabs {
  play(() => {
    ((_, ann), bo) = (open_studio(), teacher("Bo"))
    tab = ann.open_tab("/routines/{enter(ann, "Firefly", "Dee")}")
    expect tab.is_visible("Nobody. A lone entry earns its band, but there's no winner.")
    expect tab.texts(css(".reasons li")) == ["Dee is 9 on the day, which is Junior."]
    _ = (enter(bo, "Same", "Fay"), enter(bo, "Older", "Gus"), enter(bo, "Larger", "Dee Eli"))
    tab.reload()
    expect tab.texts(css(".rivals a")) == ["Same"]
  })
}

test "a judge sees who is in a routine, but not their ages" with scenarios, test_tabs {
  play(() => {
    (id, jo) = (enter(open_studio().1, "Firefly", "Eli Gus"), judge("jo"))
    sent = jo.send(Server.entries.one(id))
    expect sent.dancers.is_empty() and sent.available.is_empty()
    tab = jo.open_tab("/routines/{id}")
    expect tab.texts(css(".cast li > div")) == ["Eli", "Gus"] and tab.is_visible("Junior Duo/Trio")
    expect not tab.is_visible("Withdraw")
  })
}

test "the board has each routine in its division, and counts a dancer once"
    with scenarios, test_tabs {
  play(() => {
    ((_, ann), bo) = (open_studio(), teacher("Bo"))
    _ = (enter(ann, "A", "Dee"), enter(bo, "B", "Fay"), enter(bo, "C", "Dee Fay"))
    _ = (enter(ann, "D", "Ava Bea Dee Jun"), enter(bo, "E", "Dee"), enter(bo, "F", "Fay"))
    tab = ann.open_tab("/")
    expect tab.texts(css(".tally span")) == ["6 routines", "5 dancers", "3 divisions"]
    expect tab.texts(css("[aria-label='Junior Solo'] b")) == ["A", "B", "E", "F"]
    expect tab.texts(css("[aria-label='Junior Duo/Trio'] b")) == ["C"]
    expect tab.texts(css(".teen [aria-label='Teen Small Group'] b")) == ["D"]
    expect tab.texts(css(".mine b")) == ["A", "D"] and tab.count(css(".tile")) == 6
  })
}
