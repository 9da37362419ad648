// Dates and times as a timetable has them.
import time

// The date that a timetable is for, even where its trips run past midnight.
pub type ServiceDate = time.Date where 2001 <= it.year <= 9000

// A week is known by its first day.
pub type Monday = time.Date where 2001 <= it.year <= 9000 and it.weekday() == 1

// For dates that are near a ServiceDate.
pub fn days_after(date: time.Date, count: Int) -> time.Date {
  claim result.day_number() == date.day_number() + count

  date.plus_days(count) else panic("service dates are far from the ends of the calendar")
}

pub fn days_of(week: time.Date) -> List<time.Date> {
  claim result.size == 7
  claim every at, date in result { date.day_number() == week.day_number() + at }

  // Stages and picks find a date's week by `monday`, so no day can fall between two weeks.
  claim if week.weekday() == 1 {
    every date: time.Date { result.has(date) == (date.monday() == week) }
  }

  List.filled_by(7, day => days_after(week, day))
}

pub type MinuteOfDay = Int where 0 <= it < 48 * 60

// A time on a service date, written HH:MM. The hours go on past midnight, so 25:10 is ten past one
// the next morning.
pub data ClockTime { minutes: MinuteOfDay }

pub ClockTime is Shown {
  fn text(self) -> Text {
    "{(@minutes / 60).zero_pad(2)}:{(@minutes % 60).zero_pad(2)}"
  }
}

pub ClockTime is FromText {
  misfit = "must be a time from 00:00 to 47:59"

  fn read(text: Str) -> ClockTime? {
    (hours_text, rest) = text.cut(':')
    minutes_text = try rest
    if hours_text.size != 2 or minutes_text.size != 2 { return none }
    (hours, minutes) = (try hours_text.to_u64(), try minutes_text.to_u64())
    if hours >= 48 or minutes >= 60 { return none }
    ClockTime { minutes: Int(hours * 60 + minutes) }
  }
}
