// Every scene starts on Monday, March 1, 2027, just after 09:00 UTC.
import test_tabs { css }
import server/scenarios { TestClient, wait }
import ./account { director }
import ./main { play }
import ./studio { set_up_contest, showcase_on, teacher }

test "the director sets up the contest, and a teacher sees when it is" with scenarios, test_tabs {
  play(() => {
    tab = director().open_tab("/")
    tab.type("Contest name", "Spring Showcase")
    tab.type("Date", "2027-02-28")
    tab.type("Time zone", "new york")
    tab.click("America/New York")
    tab.click("Set up the contest")
    expect tab.is_visible("That date has already passed.")
    tab.type("Date", "2027-03-20")
    tab.click("Set up the contest")

    expect teacher("ann").open_tab("/").texts(css("hgroup > *"))
      == ["Spring Showcase", "Saturday, March 20, 2027 · in 19 days"]
  })
}

test "today is the studio's today" with scenarios {
  play(() => {
    office = director()

    // It's still February 28 in Honolulu.
    office.send(Server.contest.create(showcase_on("2027-02-28", "Pacific/Honolulu")))
    expect office.send(Server.contest.overview())?.days_to_go == 0
    wait(1h)
    expect office.send(Server.contest.overview())?.days_to_go == -1
  })
}

test "a contest needs a real time zone and a date that's in sight" with scenarios {
  play(() => {
    office = director()
    expect office.send(Server.contest.create(showcase_on("2027-03-20", "Mars/Olympus"))) fails e
      and e.message == "Choose the studio's time zone."
    expect office.send(Server.contest.create(showcase_on(each("2072-03-20", "9999-12-31")))) fails e
      and e.message == "Choose a date in the next two years."
  })
}

test "a contest is set up once, and can be renamed after its date" with scenarios, test_tabs {
  play(() => {
    office = set_up_contest()
    expect office.send(Server.contest.create(showcase_on("2027-04-01"))) fails _

    wait(48h)
    tab = office.open_tab("/contest")
    tab.type("Contest name", "Spring Gala")
    tab.click("Save")
    expect office.send(Server.contest.overview())?.details.name == "Spring Gala"
  })
}
