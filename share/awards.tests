fn solo(total: Total?) -> Contender {
  Contender { division: Division { age_group: :junior, size: :solo }, total }
}

fn duo(total: Total?) -> Contender {
  Contender { division: Division { age_group: :junior, size: :duo_trio }, total }
}

fn winners(field: [Contender]) -> List<Bool> { field.map(contender => wins(contender, field)) }

test "silver starts at 70, and gold at 85" {
  expect [0, 69, 70, 84, 85, 100].map(total => band_for(total).label).join(" ")
    == "Bronze Bronze Silver Silver Gold Gold"
}

test "the best in a division wins, even with a bronze, and a lone entry doesn't" {
  expect winners([solo(60), duo(99), solo(61)]) == [false, false, true]
}

test "a tie for first is shared" {
  expect winners([solo(80), solo(79), solo(80)]) == [true, false, true]
}

test "nobody wins a division until all of it is scored" {
  expect winners([solo(100), solo(0), solo(none), duo(5), duo(0)])
    == [false, false, false, true, false]
}
