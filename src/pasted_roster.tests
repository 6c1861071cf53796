import calls { Edit }
import test_tabs { css }
import server/scenarios { TestClient }
import ./dancers
import ./main { play }
import ./studio { born, cells, find_dancer, set_up_contest, teacher }

test "a line is a name and a date, with a comma or a tab between them" {
  expect parse_line(each("Mia Park, 2015-03-24", " Mia Park\t2015-03-24\t"))
    == born("Mia Park", "2015-03-24")
  expect parse_line("Park, Mia,2015-03-24") == born("Park, Mia", "2015-03-24")
  expect parse_line(each("Mia", ",2015-03-24", "Mia, 3/4/2015", "Mia, 2015-02-30")) is none
}

// What a studio's spreadsheet might have in a column.
table Column   | cell: Str {
  given_name   | "Mia"
  family_name  | "de la Peña"
  birth_date   | "2015-03-24"
  date_joined  | "2021-09-01"
  local_date   | "3/24/15"
  spelled_date | "March 24, 2015"
  age          | "11"
  wide_age     | "１１"
  arabic_age   | "٩"
  note         | "peanut allergy"
}

test "all the columns before a row's date are the name" (
  first: Column,
  second: Column,
  more: List<Column>,
) {
  separator = each("\t", ",", ", ")
  name = ([first, second] + more).map(column => column.cell).join(separator)
  expect parse_line("{name}{separator}2015-03-24")
    == if Name.of(name) is not none { some(born(name, "2015-03-24")) } else { none }
}

// The whole list is refused, whether this is its only row or follows a good one.
fn expect_digit_refused(office: TestClient, ann: TestClient, row: Str) {
  before = [office, ann].map(viewer => viewer.send(Server.dancers.list()))
  for (above, number) in [("", 1), ("Ada Roy, 2016-01-05\n", 2)] {
    expect office.send(Server.pasted_roster.add("{above}{row}")) fails e
      and e.message.starts_with("Line {number}: A pasted name can't have a digit.")
    expect [office, ann].map(viewer => viewer.send(Server.dancers.list())) == before
  }
}

test "a row is added just when its name has no digit, whatever sets that off" with scenarios {
  play(() => {
    (office, ann) = (set_up_contest(), teacher("ann"))
    odd_rows = [
      "Mia Park\t2015-03-24\t2021-09-01",
      "Mia, 2015-03-24, Leo, 2020-11-30",
      "Zoe Park 2015-03-24, 2023-09-01",
      "Zoe Park 2015-03-24\t2023-09-01",
      "Zoe Park;2015-03-24, 2023-09-01",
      "Zed Park (9)\t2017-03-24",
      "Mia Park 2, 2015-03-24",
    ]
    for row in odd_rows { expect_digit_refused(office, ann, row) }
    expect ann.send(Server.dancers.list()) == []

    (between, before_date) = each(("\t", "\t"), (",", ","), (" ", "\t"), (";", ", "))
    for column in Column.all {
      name = "Zoe{between}{column.cell}"
      row = "{name}{before_date}2015-03-24"
      if column is :given_name | :family_name | :note {
        _ = office.send(Server.pasted_roster.add(row))
        expect find_dancer(office, name).details == born(name, "2015-03-24")
      } else {
        expect_digit_refused(office, ann, row)
      }
    }
  })
}

test "a pasted list is added whole, or not at all" with scenarios, test_tabs {
  play(() => {
    tab = set_up_contest().open_tab("/dancers")
    tab.click("Paste a list")
    expect tab.has_text(css("dialog"), "Every column before the date becomes the name")
    tab.paste("One dancer on each line", "Mia, 2015-07-19\n\nLeo, 2020-11-30\nmia, 2016-01-01")
    tab.click("Add them")
    expect tab.is_visible(
      "Line 4: mia is already on the roster. If this is someone else, add an initial."
    )

    tab.type("One dancer on each line", "")
    tab.paste("One dancer on each line", "Mia, 2015-07-19\r\nLeo, 2020-11-30\n")
    tab.click("Add them")
    expect tab.is_visible("2 dancers added.")
    expect cells(tab) == ["Leo", "6", "Mini", "Nov 30, 2020", "Mia", "11", "Junior", "Jul 19, 2015"]
  })
}

test "a pasted name may take several columns, and a typed one may have a digit" with scenarios {
  play(() => {
    office = set_up_contest()
    _ = office.send(Server.pasted_roster.add("Mia\tPark\t2015-03-24\nLee, Al, 2017-03-24"))
    expect ["Mia\tPark", "Lee, Al"].map(name => find_dancer(office, name).dancer.age) == [11, 9]

    (second, third) = (born("Mia Park 2", "2015-03-24"), born("Mia Park 3", "2015-03-24"))
    id = office.send(Server.dancers.add(second))
    expect office.send(Server.dancers.update(id, Edit.of(second, third))) == third
    expect office.send(Server.dancers.add(born("Mia Park", "2015-03-24"))) fails e
      and e.message.contains("is already on the roster")
  })
}

test "a list that was sorted by birth date doesn't tell a teacher who is older" with scenarios {
  play(() => {
    eldest_first = "Zoe, 2015-03-10\nAmy, 2015-08-01\nMia, 2016-02-20"
    _ = set_up_contest().send(Server.pasted_roster.add(eldest_first))
    roster = teacher("ann").send(Server.dancers.list()).map(listed => copy listed.dancer)
    expect roster.all(dancer => dancer.age == 11)
    expect roster.map(dancer => Text(dancer.name)) == ["Amy", "Mia", "Zoe"]
  })
}
