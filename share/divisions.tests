fn label_for(ages: [Age]) -> Text { place(ages)?.division.label() else "nowhere" }

test "each age group starts and ends where its label says" {
  expect [0, 6, 7, 8, 9, 11, 12, 14, 15, 19].map(age => age_group_of(age).label).join(" ")
    == "Mini Mini Petite Petite Junior Junior Teen Teen Senior Senior"
}

test "each size starts and ends where its label says" {
  expect [1, 2, 3, 4, 9, 10, 40].map(count => size_of(count).label).join(", ")
    == "Solo, Duo/Trio, Duo/Trio, Small Group, Small Group, Large Group, Large Group"
}

test "the average is rounded down, however close it is" {
  expect label_for([12, 12, 12, 12, 12, 12, 12, 12, 12, 11]) == "Junior Large Group"
  expect label_for([13, 11]) == "Teen Duo/Trio"
}

test "an older dancer lifts a routine to one group below their own" {
  // These average 8, which is Petite.
  expect label_for([7, 7, 7, 11]) == "Petite Small Group"
  expect label_for([7, 12, 7, 7]) == "Junior Small Group"
  expect label_for([15, 6, 6, 6]) == "Teen Small Group"
  expect place([15, 6, 6, 6])?.is_lifted() == true
  expect place([7, 7, 7, 11])?.is_lifted() == false
}

test "an empty cast has no division" { expect label_for([]) == "nowhere" }
