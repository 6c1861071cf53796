// Scenes in which a judge changes the marks on a scored sheet, and doesn't save them.
import test_tabs { BrowserTab, css }
import server/scenarios
import ./main { play }
import ./studio { ContestDay, contest_day, give_score }

with scenarios, test_tabs

const nothing_left = "There's nothing left for you to score."

// Jo has scored Firefly 70 (40, 30 and 0) and Comet 80, and has Firefly's sheet open.
fn all_scored() -> (ContestDay, BrowserTab) {
  day = contest_day()
  give_score(day.jo, day.firefly, 70)
  give_score(day.jo, day.comet, 80)
  tab = day.jo.open_tab("/scoring/{day.firefly}")
  (day, tab)
}

fn open_sheet(tab: BrowserTab, title: Str) { tab.click(css(".queue a", showing: title)) }

// What each row of the list says after its division.
fn rows(tab: BrowserTab) -> List<Text> {
  tab.texts(css(".queue a")).map(row => Text((row.cut_text("Junior Solo").1 else "").trim()))
}

fn says_not_saved(tab: BrowserTab) -> Bool { tab.has_text(css("main"), "Not saved") }

test "a correction says that it isn't saved, all over the desk, until it is" {
  play(() => {
    ((_, tab), is_reloading) = (all_scored(), each(false, true))
    for title in ["Comet", "Firefly"] {
      open_sheet(tab, title)
      expect not says_not_saved(tab)
    }

    tab.type("Choreography", "20")
    if is_reloading { tab.reload() }
    expect tab.texts(css(".total > *")) == ["Gold 90", "Not saved"]

    open_sheet(tab, "Comet")
    if is_reloading { tab.reload() }
    expect rows(tab) == ["Not saved Silver 70", "Silver 80"]
    expect tab.texts(css(".total > *")) == ["Silver 80"]

    tab.click("Scoring")
    if is_reloading { tab.reload() }
    expect tab.texts(css(".empty a")) == ["Firefly"] and not tab.is_visible(nothing_left)

    tab.click(css(".empty a"))
    tab.click("Correct the score")
    expect rows(tab) == ["Gold 90", "Silver 80"] and not says_not_saved(tab)
    tab.click("Scoring")
    expect tab.is_visible(nothing_left)
  })
}
