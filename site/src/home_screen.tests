test "the countdown reads as people would say it" {
  expect [2, 1, 0, -1, -2].map(days => countdown(days)).join(", ")
    == "in 2 days, tomorrow, today, yesterday, 2 days ago"
}
