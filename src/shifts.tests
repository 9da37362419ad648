import ./samples { piece, usual_law }

// Reads a shift in London, such as "2027-03-08 06:00 10:00".
fn shift(line: Str) -> Shift {
  [date, starts, ends] = line.words().list() else panic("that isn't a shift")
  duty = Duty { pieces: [piece("a depot {starts} depot {ends}")] }
  Shift.of(Date.parse(date) else panic("that isn't a date"), "d", duty, usual_law().local_zone())
}

fn codes(wanted: Str, held: [Str]) -> Text {
  problems = shift(wanted).problems(held.map(line => shift(line)), usual_law())
  problems.map(reason => reason.code.name).join(" ")
}

test "rest counts from when work really ends, whichever duty is taken first" {
  night = "2027-03-08 21:00 25:30"
  expect codes("2027-03-09 12:30 15:00", [night]) == ""
  expect codes("2027-03-09 12:29 15:00", [night]) == "too_little_rest"
  expect codes(night, ["2027-03-09 12:30 15:00"]) == ""
  expect codes(night, ["2027-03-09 12:29 15:00"]) == "too_little_rest"
  expect codes(night, ["2027-03-09 01:00 05:00"]) == "too_little_rest"
}

test "a very late duty reaches past the next date" {
  expect codes("2027-03-10 06:00 10:00", ["2027-03-08 43:00 47:00"]) == "too_little_rest"
}

test "the night that the clocks go forward is an hour short" {
  expect codes("2027-03-28 09:59 12:00", ["2027-03-27 18:00 22:00"]) == "too_little_rest"
  expect codes("2027-03-28 10:00 12:00", ["2027-03-27 18:00 22:00"]) == ""
}

test "the night that the clocks go back is an hour long" {
  expect codes("2027-10-31 07:59 12:00", ["2027-10-30 18:00 22:00"]) == "too_little_rest"
  expect codes("2027-10-31 08:00 12:00", ["2027-10-30 18:00 22:00"]) == ""
}

test "rest is kept at both ends of the calendar" {
  expect codes("2001-01-02 06:00 09:00", ["2001-01-01 18:00 22:00"]) == "too_little_rest"
  expect codes("9000-12-31 06:00 09:00", ["9000-12-30 18:00 22:00"]) == "too_little_rest"
}

test "a driver has one duty a day, however far apart two would be" {
  expect codes("2027-03-08 04:00 05:00", ["2027-03-08 22:00 23:00"]) == "second_duty_in_day"
}

test "weekly driving counts from Monday to Sunday" {
  held = ["07", "08", "09", "10", "11"].map(day => "2027-03-{day} 08:00 17:00")
  lines = held.map(line => line[..])
  expect codes("2027-03-14 08:00 12:00", lines) == ""
  expect codes("2027-03-14 08:00 12:01", lines) == "too_much_weekly_driving"
  expect codes("2027-03-15 08:00 12:01", lines) == ""
}
