test "every time reads back as it's written" {
  for minutes in 0..48 * 60 {
    expect ClockTime.read("{ClockTime { minutes }}") == ClockTime { minutes }
  }
}

expect ClockTime.read("25:10") == ClockTime { minutes: 1_510 }

expect ClockTime.read(each("48:00", "07:60", "7:00", "07:0", "-1:00", "+1:00", "07:00:00", ""))
  is none
