// Follows the example in README.md, button by button.
import test_tabs { css, open_tab }
import server/scenarios { checkpoint }
import ./account { mailed_code, sign_in_by_form }
import ./main { play }
import ./studio { add_to_cast, mark, standings }

test "the README's example goes from a new server to published results" with scenarios, test_tabs {
  play(() => {
    office = open_tab("/")
    sign_in_by_form(office, "director", "a-password")
    office.type("Contest name", "Spring Showcase")
    office.type("Date", "2027-03-01")
    office.click("Set up the contest")

    office.click("Dancers")
    office.click("Paste a list")
    office.paste("One dancer on each line", "Dee, 2018-01-01\nEli, 2017-01-01\nJun, 2012-01-01\n")
    office.click("Add them")

    office.click("Routines")
    office.click("Enter a routine")
    office.type("Title", "Firefly")
    add_to_cast(office, "Dee")
    office.click("Enter it")
    expect office.texts(css(".division h2")) == ["Junior Solo"]

    office.click("Swap Dee")
    expect office.texts(css(".outcome :is(h3, button)"))
      == ["Stays in Junior Solo", "Eli, 10", "Moves to Senior Solo", "Jun, 15"]
    office.click("Jun, 15")
    expect office.is_visible("Move it to Senior Solo?")
    office.click("Save and move it")

    since = checkpoint()
    office.click("People")
    office.click("Invite someone")
    office.type("Their name", "Jo")
    office.type("Their email", "jo@example.com")
    office.type(css("select[name=role]"), "judge")
    office.click("Invite")
    jo = open_tab("/reset#{mailed_code("jo", since)}", browser: "private")
    jo.type("Password", "her-own-password")
    jo.click("Set password")
    jo.click("Sign in with it")
    sign_in_by_form(jo, "jo", "her-own-password")

    jo.click("Scoring")
    jo.click("Start scoring")
    mark(jo, 35, 26, 24)
    jo.click("Save and go on")

    office.click("Results")
    office.click("Publish the results")
    office.click("Publish")
    expect standings(office, "Senior Solo") == "Firefly, Gold 85"
    expect office.is_visible("Only entry") and office.is_visible("Certificates")
  })
}
