import ./samples { piece, usual_law, usual_network }

fn codes(lines: [Str]) -> Text {
  duty = Duty { pieces: lines.map(line => piece(line)) }
  duty.problems(usual_law(), usual_network()).map(reason => reason.code.name).join(" ")
}

test "the next bus has to be reached, to the minute and in the right direction" {
  first = "a depot 08:00 market 09:00"
  expect codes([first, "b depot 09:20 depot 10:00"]) == ""
  expect codes([first, "b depot 09:19 depot 10:00"]) == "cannot_reach_bus"
  expect codes([first, "b market 09:00 depot 10:00"]) == ""
  expect codes([first, "b market 08:59 depot 10:00"]) == "pieces_overlap"
  expect codes([first, "b pier 12:00 depot 13:00"]) == "no_travel_time"
  expect codes([first, "b market 09:00 mill 10:00"]) == "not_a_relief_point"
}

test "a break has to come before the driving limit" {
  expect codes(["a depot 06:00 depot 10:30"]) == ""
  expect codes(["a depot 06:00 depot 10:31"]) == "too_long_without_break"
  expect codes(["a depot 06:00 depot 10:00", "b depot 10:30 depot 14:00"]) == ""
  expect codes(["a depot 06:00 depot 10:00", "b depot 10:29 depot 14:00"])
    == "too_long_without_break"
}

test "travel never counts as a break" {
  first = "a depot 06:00 market 10:00"  // The depot is 20 minutes from the market.
  expect codes([first, "b depot 10:49 depot 14:00"]) == "too_long_without_break"
  expect codes([first, "b depot 10:50 depot 14:00"]) == ""
  expect codes([first, "b depot 11:04 depot 15:30"]) == "too_little_break_time"
  expect codes([first, "b depot 11:05 depot 15:30"]) == ""
}

test "short pauses don't add up to a break" {
  lines = ["a depot 06:00 depot 08:00", "b depot 08:20 depot 10:00", "c depot 10:20 depot 12:00"]
  expect codes(lines) == "too_long_without_break"
}

test "a layover isn't a break" {
  trips = [samples.trip("a depot 06:00 market 08:00"), samples.trip("b market 09:00 depot 11:00")]
  duty = Duty { pieces: [Piece { block: "bus", trips }] }
  expect duty.problems(usual_law(), usual_network()).map(it => it.code) == [:too_long_without_break]
}

test "the daily limits hold past midnight" {
  (first, second) = ("a depot 16:00 depot 20:00", "b depot 21:00 depot 25:00")
  expect codes([first, second, "c depot 28:00 depot 29:00"]) == ""
  expect codes([first, second, "c depot 27:59 depot 29:00"]) == "too_much_daily_driving"
  expect codes([first, second, "c depot 28:01 depot 29:01"]) == "duty_too_long"
}
