fn average_of(ages: [Age]) -> Text {
  cast = ages.map(age => Dancer { id: "", name: "Someone", age })
  average_in_words(cast, placement_of(cast)?.average_age else panic("that's a cast"))
}

test "an average's decimals never read as more than they are" {
  expect average_of(List.filled(19, Age(9)) + [10]) == "9.05, which rounds down to 9"
  expect average_of(List.filled(299, Age(12)) + [11]) == "11.99, which rounds down to 11"
}
