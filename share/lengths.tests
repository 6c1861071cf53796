test "a length is read as minutes and seconds, from 0:30 to 10:00" {
  expect Length.read("0:30")?.seconds == 30 and Length.read("10:00")?.seconds == 600
  expect Length.read(" 02:05 ")?.seconds == 125
  for text in ["0:29", "10:01", "", "3", "45", "2:5", "2:60", ":45", "-1:90", "1:00:00"] {
    expect Length.read(text) is none
  }

  expect Length.read("999999999999999999:00") is none
}

test "every length reads back as it's written" {
  for seconds in 30..=600 {
    length = Length { seconds }
    expect Length.read("{length}") == length
  }
}

expect [0, 30, 510, 3599, 3600, 4110].map(it => span(it)).join(" ")
  == "0:00 0:30 8:30 59:59 1:00:00 1:08:30"
