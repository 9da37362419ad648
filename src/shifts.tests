import tzdata
import ./samples { piece, usual_law }

// Reads a shift, such as "2027-03-08 06:00 10:00".
fn shift(line: Str, law: Law) -> Shift {
  [date, starts, ends] = line.words().list() else panic("that isn't a shift")
  duty = Duty { pieces: [piece("a depot {starts} depot {ends}")] }
  Shift.of(Date.parse(date) else panic("that isn't a date"), "d", duty, law.local_zone())
}

fn codes(wanted: Str, held: [Str], time_zone: Str = "Europe/London") -> Text {
  law = Law { ..usual_law(), time_zone }
  problems = shift(wanted, law).problems(held.map(line => shift(line, law)), law)
  problems.map(reason => reason.code.name).join(" ")
}

test "rest counts from when work really ends, whichever duty is taken first" {
  night = "2027-03-08 21:00 25:30"
  expect codes("2027-03-09 12:30 15:00", [night]) == ""
  expect codes("2027-03-09 12:29 15:00", [night]) == "too_little_rest"
  expect codes(night, ["2027-03-09 12:30 15:00"]) == ""
  expect codes(night, ["2027-03-09 12:29 15:00"]) == "too_little_rest"
  expect codes(night, ["2027-03-09 01:00 05:00"]) == "too_little_rest"
}

test "a very late duty reaches past the next date" {
  expect codes("2027-03-10 06:00 10:00", ["2027-03-08 43:00 47:00"]) == "too_little_rest"
}

test "the night that the clocks go forward is an hour short" {
  expect codes("2027-03-28 09:59 12:00", ["2027-03-27 18:00 22:00"]) == "too_little_rest"
  expect codes("2027-03-28 10:00 12:00", ["2027-03-27 18:00 22:00"]) == ""
}

test "the night that the clocks go back is an hour long" {
  expect codes("2027-10-31 07:59 12:00", ["2027-10-30 18:00 22:00"]) == "too_little_rest"
  expect codes("2027-10-31 08:00 12:00", ["2027-10-30 18:00 22:00"]) == ""
}

test "rest is real time wherever the clocks change" {
  for night in samples.nights_of_clock_changes() {
    evening = "{night.evening} 18:00 22:00"
    expect codes("{night.morning} {night.rested} 12:00", [evening], night.zone) == ""
    expect codes("{night.morning} {night.minute_too_soon()} 12:00", [evening], night.zone)
      == "too_little_rest"
  }
}

test "work that runs through a change of the clocks ends at its real time" {
  // In New York, these end at 04:00 and at 02:00 on the wall.
  (spring, autumn) = ("2027-03-13 23:00 27:00", "2027-11-06 23:00 27:00")
  expect codes("2027-03-14 14:59 16:00", [spring], "America/New_York") == "too_little_rest"
  expect codes("2027-03-14 15:00 16:00", [spring], "America/New_York") == ""
  expect codes("2027-11-07 12:59 16:00", [autumn], "America/New_York") == "too_little_rest"
  expect codes("2027-11-07 13:00 16:00", [autumn], "America/New_York") == ""
}

test "a date that never happened gives no rest" {
  // Samoa went straight from 29 to 31 December, so the times of the 30th are those of the 31st.
  (evening, morning) = ("2011-12-29 18:00 22:00", each("2011-12-30", "2011-12-31"))
  expect codes("{morning} 08:59 12:00", [evening], "Pacific/Apia") == "too_little_rest"
  expect codes("{morning} 09:00 12:00", [evening], "Pacific/Apia") == ""
}

test "a shift is over from the moment of its last arrival, by the local clocks" {
  (time_zone, in_utc) =
    each(("America/New_York", "2027-03-09T06:00:00Z"), ("Asia/Kathmandu", "2027-03-08T19:15:00Z"))
  night = shift("2027-03-08 21:00 25:00", Law { ..usual_law(), time_zone })
  arrival = time.parse(in_utc) else panic("that's a time")
  expect night.is_over(arrival) and not night.is_over(arrival - 1s)
}

// The proofs about rest rely on this. An offset holds from one change to the next, so it's enough
// to try the dates around each, until the zones settle into their yearly rules.
test "in every zone, a date's times count from within a day of its midnight in UTC" {
  (first, last) = (Date { year: 0, month: 1, day: 1 }, Date { year: 9999, month: 12, day: 31 })
  for time_zone in tzdata.names() {
    local = Law { ..usual_law(), time_zone }.local_zone()
    var dates: List<Date> = [first, last], moment = first.start_of_day()
    while time.date(moment).year < 2100 {
      moment = local.next_change(moment) else break
      for day in -1..=1 { dates.push(time.date(moment + 24h * day)) }
    }

    expect dates.all(date => (day_origin(date, local) - date.day_number() * 1_440).abs() <= 1_440)
  }
}

// `day_origin`'s claim leaves these out, and "a date that never happened" tests them.
test "no service date has two noons, and only one has none" {
  var odd = Set<Text>()
  for time_zone in tzdata.names() {
    local = Law { ..usual_law(), time_zone }.local_zone()
    var moment = Date { year: 2000, month: 12, day: 30 }.start_of_day()
    while time.date(moment).year < 2100 {
      moment = local.next_change(moment) else break
      for day in -1..=1 {
        date = time.date(moment + 24h * day)
        noon = zone.LocalTime {
          date,
          time: time.TimeOfDay { hour: 12, minute: 0, second: 0, ms: 0 },
        }

        match local.to_moment(noon) {
          :unique(_) => {}
          :ambiguous(_, _) => odd.add("{date} has two in {time_zone}")
          :skipped(_, _) => odd.add("{date} has none in {time_zone}")
        }
      }
    }
  }

  expect odd.keys().sorted()
    == ["2011-12-30 has none in Pacific/Apia", "2011-12-30 has none in Pacific/Fakaofo"]
}

test "rest is kept at both ends of the calendar" {
  expect codes("2001-01-02 06:00 09:00", ["2001-01-01 18:00 22:00"]) == "too_little_rest"
  expect codes("9000-12-31 06:00 09:00", ["9000-12-30 18:00 22:00"]) == "too_little_rest"
}

test "a driver has one duty a day, however far apart two would be" {
  expect codes("2027-03-08 04:00 05:00", ["2027-03-08 22:00 23:00"]) == "second_duty_in_day"
}

test "weekly driving counts from Monday to Sunday" {
  held = ["07", "08", "09", "10", "11"].map(day => "2027-03-{day} 08:00 17:00")
  lines = held.map(line => line[..])
  expect codes("2027-03-14 08:00 12:00", lines) == ""
  expect codes("2027-03-14 08:00 12:01", lines) == "too_much_weekly_driving"
  expect codes("2027-03-15 08:00 12:01", lines) == ""
}
