// Scenes in which a judge changes the marks on a scored sheet, and doesn't save them.
import test_tabs { BrowserTab, css }
import server/scenarios { becomes_true, wait }
import ./main { play }
import ./studio {
  Scene, clearing, enter, give_score, mark, publishing, standings, two_solos_on_the_day,
}

with scenarios, test_tabs

const nothing_left = "There's nothing left for you to score."

// Jo has scored Firefly 70 (40, 30 and 0) and Comet 80, and has Firefly's sheet open.
fn all_scored() -> (Scene, BrowserTab) {
  day = two_solos_on_the_day()
  give_score(day.jo, day.id("Firefly"), 70)
  give_score(day.jo, day.id("Comet"), 80)
  tab = day.jo.open_tab("/scoring/{day.id("Firefly")}")
  (day, tab)
}

fn open_sheet(tab: BrowserTab, title: Str) { tab.click(css(".queue a", showing: title)) }

// What each row of the list says after its division.
fn rows(tab: BrowserTab) -> List<Text> {
  tab.texts(css(".queue a")).map(row => Text((row.cut_text("Junior Solo").1 else "").trim()))
}

fn says_not_saved(tab: BrowserTab) -> Bool { tab.has_text(css("main"), "Not saved") }

test "a correction says that it isn't saved, all over the desk, until it is" {
  play(() => {
    ((_, tab), is_reloading) = (all_scored(), each(false, true))
    for title in ["Comet", "Firefly"] {
      open_sheet(tab, title)
      expect not says_not_saved(tab)
    }

    tab.type("Choreography", "20")
    if is_reloading { tab.reload() }
    expect tab.texts(css(".total > *")) == ["Gold 90", "Not saved"]

    open_sheet(tab, "Comet")
    if is_reloading { tab.reload() }
    expect rows(tab) == ["Not saved Silver 70", "Silver 80"]
    expect tab.texts(css(".total > *")) == ["Silver 80"]

    tab.click("Scoring")
    if is_reloading { tab.reload() }
    expect tab.texts(css(".empty a")) == ["Firefly"] and not tab.is_visible(nothing_left)

    tab.click(css(".empty a"))
    tab.click("Correct the score")
    expect rows(tab) == ["Gold 90", "Silver 80"] and not says_not_saved(tab)
    tab.click("Scoring")
    expect tab.is_visible(nothing_left)
  })
}

// The same, but Jo has changed Firefly to 90 and gone to the desk's first screen.
fn left_unsaved() -> (Scene, BrowserTab) {
  (day, tab) = all_scored()
  tab.type("Choreography", "20")
  tab.click("Scoring")
  (day, tab)
}

test "the desk names each unsaved correction, in running order" {
  play(() => {
    (_, tab) = left_unsaved()
    open_sheet(tab, "Comet")
    tab.type("Choreography", "20")
    tab.click("Scoring")
    expect tab.texts(css(".empty > *"))
      == ["You haven't saved your corrections to:", "Firefly", "Comet"]
  })
}

test "a routine that's still to be scored comes first, and the correction's row stays marked" {
  play(() => {
    (day, tab) = left_unsaved()
    _ = enter(day.office, "Late", "Fay")
    expect becomes_true(15s, () => tab.is_visible("Next up is Late."))
    expect rows(tab) == ["Not saved Silver 70", "Silver 80", ""]
  })
}

test "a discarded correction leaves the score as it was" {
  play(() => {
    (_, tab) = left_unsaved()
    open_sheet(tab, "Firefly")
    tab.click("Discard")
    expect rows(tab) == ["Silver 70", "Silver 80"] and not says_not_saved(tab)
  })
}

test "a correction ends with its score, and doesn't come back over a fresh one" {
  play(() => {
    (day, tab) = left_unsaved()
    day.office.send(clearing(day.office, day.id("Firefly")))
    expect becomes_true(15s, () => tab.is_visible("Next up is Firefly."))
    expect not tab.has_text(css("main"), each("saved", "correction"))

    // What she typed can still be copied from under the blank sheet.
    tab.click("Continue scoring")
    expect tab.texts(css("main"))[0].contains("Choreography 20") and tab.value("Choreography") == ""
    mark(tab, 30, 20, 10)
    expect not says_not_saved(tab)
    tab.click("Save and go on")
    expect tab.is_visible(nothing_left)
    open_sheet(tab, "Firefly")
    expect tab.texts(css(".total > *")) == ["Bronze 60"]
  })
}

test "an unsaved correction doesn't stop publishing, which ends it" {
  play(() => {
    (day, tab) = left_unsaved()
    day.office.send(publishing(day.office))
    expect standings(day.ann.open_tab("/results"), "Junior Solo")
      == "Comet, Winner, Silver 80, Firefly, Silver 70"
    expect becomes_true(15s, () => tab.is_visible(nothing_left))
    expect not says_not_saved(tab)
  })
}

test "any change to a card counts, however its address was written" {
  play(() => {
    (day, tab) = all_scored()
    tab.visit("/scoring/{day.id("Firefly")}{each("", "/", "?from=mail")}")
    (field, text) = each(
      ("A few words for the dancers", "Lovely arms."),
      ("Technique slider", "12"),
      ("Technique", ""),
    )
    tab.type(field, text)
    expect tab.has_text(css(".total"), "Not saved")
    tab.click("Scoring")
    expect tab.texts(css(".empty a")) == ["Firefly"]
  })
}

test "the desk knows of a correction in another tab, even one that has been closed" {
  play(() => {
    (day, first) = all_scored()
    second = day.jo.open_tab("/scoring")
    first.type("Choreography", "20")
    wait(2s)
    if each(false, true) { first.close() }
    expect becomes_true(5s, () => second.texts(css(".empty a")) == ["Firefly"])
  })
}

test "a correction that didn't reach the server still isn't saved" {
  play(() => {
    (_, tab) = all_scored()
    tab.set_storage_full(each(false, true))
    tab.type("Choreography", "20")
    tab.set_network(:offline)
    tab.click("Correct the score")
    wait(1m)
    tab.set_network(:ok)
    wait(1m)
    expect rows(tab) == ["Not saved Silver 70", "Silver 80"]
  })
}

table Piece | title: Str {
  firefly   | "Firefly"
  comet     | "Comet"
}

// What's done to a routine. A step that doesn't apply just opens its sheet.
type Step = change | change_and_undo | change_and_save | save | discard | clear | reload
type Steps = List<(Piece, Step)> where it.size <= 12

// The choreography marks that the server has, and that Jo has typed since.
data Marking { id: Text, title: Text, saved: Int?, typed: Int? = none }

fn Marking.is_correcting(self) -> Bool { @saved is not none and @typed is not none }

fn Marking.carry_out(edit self, step: Step, day: Scene, tab: BrowserTab) {
  other_mark = ((@typed else @saved else 0) + 1) % 31
  match step {
    :change => {
      tab.type("Choreography", "{other_mark}")
      @typed = other_mark
    }
    :change_and_undo => if @saved is some(saved) {
      tab.type("Choreography", "{other_mark}")
      tab.type("Choreography", "{saved}")
      @typed = none
    }
    :change_and_save => {
      mark(tab, 40, 30, other_mark)
      tab.click(if @saved is none { "Save and go on" } else { "Correct the score" })
      (@saved, @typed) = (other_mark, none)
    }
    :save => if @is_correcting() {
      tab.click("Correct the score")
      (@saved, @typed) = (@typed, none)
    }
    :discard => if @is_correcting() {
      tab.click("Discard")
      @typed = none
    }
    :clear => if @saved is not none {
      day.office.send(clearing(day.office, @id))
      wait(15s)
      (@saved, @typed) = (none, none)
    }
    :reload => tab.reload()
  }
}

test "the desk points out just the corrections that could still be saved" (steps: Steps) {
  set_time_limit(2m)
  play(() => {
    (day, tab) = all_scored()
    var sheets = [
      Marking { id: day.id("Firefly"), title: "Firefly", saved: 0 },
      Marking { id: day.id("Comet"), title: "Comet", saved: 10 },
    ]

    for (piece, step) in steps {
      open_sheet(tab, piece.title)
      expect tab.has_text(css(".card"), "Not saved") == sheets[Int(piece)].is_correcting()
      sheets[Int(piece)].carry_out(step, day, tab)
      expect rows(tab).map(row => row.contains("Not saved")) == sheets.map(it => it.is_correcting())

      tab.click("Scoring")
      if sheets.all(it => it.saved is not none) {
        unsaved = sheets.filter(it => it.is_correcting()).map(it => copy it.title)
        expect tab.texts(css(".empty a")) == unsaved
        expect tab.is_visible(nothing_left) == unsaved.is_empty()
      }
    }
  })
}
