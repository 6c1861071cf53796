// Scenes in which someone looks for a dancer by name, for a cast or as a stand-in.
import test_tabs { BrowserTab, css }
import server/scenarios { TestClient }
import ./dancers
import ./main { play }
import ./pasted_roster
import ./studio { Apostrophe, Gap, born, enter, open_studio }

with scenarios, test_tabs

table Search | field: Str {
  cast       | "Cast"
  stand_in   | "Stand-in"
}

fn Search.open(self, office: TestClient, ann: TestClient) -> BrowserTab {
  if self is :cast { return ann.open_tab("/routines/new") }
  _ = enter(ann, "Firefly", "Dee")
  tab = office.open_tab("/dancers")
  tab.click("Replace Dee")
  tab
}

fn Search.offers(self, tab: BrowserTab, typed: Str) -> List<Text> {
  tab.type(@field, "")
  tab.paste(@field, typed)
  tab.texts(css("[role=option]"))
}

test "a dancer is found by her name as the page writes it" {
  play(() => {
    ((office, ann), search) = (open_studio(), each(Search.all))
    _ = office.send(Server.pasted_roster.add("Mia\tPark\t2015-03-24"))
    _ = office.send(Server.dancers.add(born("Zoë  Lin", "2015-03-24")))
    tab = search.open(office, ann)
    for typed in ["Mia ", "Mia Park", " mia  park "] {
      expect search.offers(tab, typed) == ["Mia Park, 11"]
    }

    expect search.offers(tab, "zoe lin") == ["Zoë Lin, 11"]
    expect search.offers(tab, "Fay ") == ["Fay, 11"]
    expect search.offers(tab, "Mia Lin") == []
    expect tab.is_visible("Nobody else on the roster has that name.")
  })
}

test "a name is found just when it reads like what's typed, however either is spaced" {
  set_time_limit(2m)
  play(() => {
    ((office, ann), search) = (open_studio(), each(Search.all))
    for gap in Gap.all {
      _ = office.send(Server.dancers.add(born("Mia{gap.text}Park {Int(gap)}", "2015-03-24")))
    }

    tab = search.open(office, ann)
    for gap in Gap.all {
      for edge in ["", gap.text] {
        expect search.offers(tab, "{edge}Mia{gap.text}Park{edge}").size == Gap.all.size
      }
    }

    expect search.offers(tab, "MiaPark") == []
  })
}

test "a name is found by any apostrophe, whichever it was saved with" {
  set_time_limit(2m)
  play(() => {
    ((office, ann), search) = (open_studio(), each(Search.all))
    names = Apostrophe.all.map(saved => "Mia O{saved.text}Brien {Int(saved)}")
    for name in names + ["Mia OBrien"] {
      _ = office.send(Server.dancers.add(born(name, "2015-03-24")))
    }

    tab = search.open(office, ann)
    for typed in Apostrophe.all {
      expect search.offers(tab, "Mia O{typed.text}Brien").sorted()
        == names.map(name => "{name}, 11").sorted()
    }
  })
}

test "dancers are offered by age and then by name, in both searches and in a swap" {
  play(() => {
    (office, ann) = open_studio()
    roys = "Zia Roy, 2015-06-01\nAda Roy, 2015-06-01\nMo Roy, 2018-06-01\nKai Roy, 2011-06-01"
    _ = office.send(Server.pasted_roster.add(roys))
    for search in Search.all {
      expect search.offers(search.open(office, ann), "roy")
        == ["Mo Roy, 8", "Ada Roy, 11", "Zia Roy, 11", "Kai Roy, 15"]
    }

    tab = ann.open_tab("/routines/{enter(ann, "Moth", "Dee")}")
    tab.click("Swap Dee")
    expect tab.texts(css(".outcome:not(.moves) :is(h3, button)"))
      == ["Stays in Junior Solo", "Eli, 10", "Ada Roy, 11", "Fay, 11", "Zia Roy, 11"]
  })
}
