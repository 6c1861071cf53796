test "a length is read as minutes and seconds, from 0:30 to 10:00" {
  expect Length.read("0:30")?.seconds == 30 and Length.read("10:00")?.seconds == 600
  expect Length.read(" 02:05 ")?.seconds == 125
  for text in ["0:29", "10:01", "", "3", "45", "2:5", "2:60", ":45", "-1:90", "1:00:00"] {
    expect Length.read(text) is none
  }

  expect Length.read("999999999999999999:00") is none
}

test "every length reads back as it's written" {
  for seconds in 30..=600 {
    length = Length { seconds }
    expect Length.read("{length}") == length
  }
}

test "a span leaves out each part that's zero" {
  expect [0, 30, 600, 510, 3599].map(it => span(it))
    == ["0 min", "30 s", "10 min", "8 min 30 s", "59 min 59 s"]
  expect [3600, 3601, 3660, 3810, 90_000].map(it => span(it))
    == ["1 h", "1 h 1 s", "1 h 1 min", "1 h 3 min 30 s", "25 h"]
}
