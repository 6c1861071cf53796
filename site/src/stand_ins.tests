type ChildAge = Int where 3 <= it <= 19

fn aged(prefix: Str, ages: [ChildAge]) -> List<Dancer> {
  List.filled_by(ages.size, i => Dancer { id: "{prefix}{i}", name: "Someone", age: ages[i] })
}

test "the leeway names the ages of the stand-ins who'd keep the division" {
  // With a 12-year-old, a partner of 6 to 11 makes Junior. One of 5 does too, by being lifted.
  duo = aged("cast", [11, 12])
  expect leeway(duo, "cast0", aged("free", [5, 12, 9, 15])) == "Stays put with a stand-in aged 5–9"
  expect leeway(duo, "cast0", aged("free", [12, 9])) == "Stays put with a stand-in aged 9"
  expect leeway(duo, "cast0", aged("free", [12])) == "Any stand-in would move it"
  expect leeway(duo, "cast1", aged("free", [12])) == "No stand-in would move it"
  expect leeway(duo, "cast0", []) == "Nobody is free to stand in"
}

test "a soloist can be replaced, but not left out" {
  expect stand_in_groups(aged("cast", [11]), "cast0", []).is_empty()
}

test "each stand-in is offered once, and those who keep a division are a range of ages" (
  first: ChildAge,
  others: List<ChildAge>,
  free: List<ChildAge>,
) {
  found = stand_in_groups(aged("cast", [first] + others), "cast0", aged("free", free))
  expect found.sum(group => group.stand_ins.count(it => it is not none)) == free.size
  for group in found {
    ages = group.stand_ins.filter_map(it => it?.age)
    (some(youngest), some(oldest)) = (ages.min(), ages.max()) else continue
    expect free.count(age => youngest <= age <= oldest) == ages.size
  }
}
