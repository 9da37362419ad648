// Whether one driver can work a duty as well as those that they already have.
import time { Date }
import zone
import ./duties { Duty }
import ./duty_spec
import ./law { Law, Minutes }
import ./network { Name }
import ./reasons { Reason }

// Minutes since 1970 in UTC, so that duties of different dates can be compared.
pub type Instant = Int where -10_000_000_000 <= it <= 10_000_000_000

// A duty, placed in real time.
pub data Shift { date: Date, duty: Name, start: Instant, end: Instant, driving_minutes: Minutes }
  where start < end

// Whether the zone's clocks show this date's noon at that moment.
spec fn is_noon(moment: Moment, date: Date, local: zone.Zone) -> Bool {
  moment.micros() + 1_000_000 * local.offset_at(moment).seconds
    == 1_000_000 * (date.day_number() * 86_400 + 43_200)
}

// As in GTFS, a date's times count from twelve hours before its noon. That's midnight on most days,
// and keeps the daytime right on those when the clocks change.
pub fn day_origin(date: Date, local: zone.Zone) -> Instant {
  // This leaves out a date whose noon the clocks skip, or show twice.
  claim if 0 < date.year < 9999 {
    every moment: Moment {
      if every other: Moment { is_noon(other, date, local) == (other == moment) } {
        result + 720 == moment.seconds().floor_div(60)
      }
    }
  }

  noon = zone.LocalTime { date, time: time.TimeOfDay { hour: 12, minute: 0, second: 0, ms: 0 } }
  (:unique(moment) | :ambiguous(moment, _) | :skipped(_, moment)) = local.to_moment(noon)
  moment.seconds().floor_div(60) - 12 * 60
}

// A Zone could be a week from UTC, for all that its type says. shifts.tests tries this of every
// zone that the rules can name.
pub spec fn is_within_a_day_of_utc(local: zone.Zone) -> Bool {
  every date: Date {
    -1_440 <= day_origin(date, local) - date.day_number() * 1_440 <= 1_440
  }
}

pub fn Shift.of(date: Date, name: Name, duty: Duty, local: zone.Zone) -> Shift {
  claim result.date == date and result.duty == name and result.places(duty, local)

  origin = day_origin(date, local)
  Shift {
    date,
    duty: name,
    start: origin + duty.starts().minutes,
    end: origin + duty.ends().minutes,
    driving_minutes: duty.driving_minutes(),
  }
}

// When a duty of this date makes its first departure, and its last arrival.
pub spec fn real_start(date: Date, duty: Duty, local: zone.Zone) -> Int {
  day_origin(date, local) + duty_spec.start(duty.pieces[0])
}

pub spec fn real_end(date: Date, duty: Duty, local: zone.Zone) -> Int {
  day_origin(date, local) + duty_spec.end(duty.pieces[duty.pieces.size - 1])
}

pub spec fn Shift.places(self, duty: Duty, local: zone.Zone) -> Bool {
  @start == real_start(@date, duty, local)
    and @end == real_end(@date, duty, local)
    and @driving_minutes == duty_spec.driving(duty.pieces)
}

pub fn Shift.key(self) -> (Date, Name) { (@date, @duty) }

pub fn Shift.has_begun(self, now: Moment) -> Bool { @start * 60 <= now.seconds() }
pub fn Shift.is_over(self, now: Moment) -> Bool { @end * 60 <= now.seconds() }

pub spec fn are_apart(a: Shift, b: Shift, law: Law) -> Bool {
  a.date != b.date
    and (a.end + law.min_rest_minutes <= b.start or b.end + law.min_rest_minutes <= a.start)
}

pub spec fn driving_in(held: [Shift], week: Date) -> Int {
  held.sum(shift => if shift.date.monday() == week { shift.driving_minutes } else { 0 })
}

// Returns every reason that a driver who has `held` can't work this too. `held` may be in any
// order.
pub fn Shift.problems(self, held: [Shift], law: Law) -> List<Reason> {
  claim result.is_empty()
    == ((every other in held { are_apart(self, other, law) })
      and @driving_minutes + driving_in(held, @date.monday()) <= law.max_weekly_driving_minutes)

  // Whichever comes first, the driver is at no other work for the whole rest on either side.
  claim if result.is_empty() {
    every other in held {
      every minute in other.start..other.end {
        not (@start - law.min_rest_minutes <= minute < @end + law.min_rest_minutes)
      }
    }
  }

  var found = held.filter_map(other => @clash(other, law))
  driving = @driving_minutes + minutes_driven(held, @date.monday())
  if driving > law.max_weekly_driving_minutes {
    message =
      "the week has {driving} minutes of driving, and the limit is {law.max_weekly_driving_minutes}"
    found.push(Reason { code: :too_much_weekly_driving, message })
  }

  found
}

pub fn minutes_driven(held: [Shift], week: Date) -> Int {
  claim result == driving_in(held, week)

  held.filter(shift => shift.date.monday() == week).sum(shift => shift.driving_minutes)
}

pub fn Shift.is_apart_from(self, other: Shift, law: Law) -> Bool {
  claim result == are_apart(self, other, law)

  @rest_beside(other) >= law.min_rest_minutes and other.date != @date
}

// This is negative if they overlap.
fn Shift.rest_beside(self, other: Shift) -> Int { max(other.start - @end, @start - other.end) }

fn Shift.clash(self, other: Shift, law: Law) -> Reason? {
  claim (result is none) == are_apart(self, other, law)

  if @is_apart_from(other, law) { return none }
  if other.date == @date {
    return Reason {
      code: :second_duty_in_day,
      message: "the driver has duty {other.duty} that day",
    }
  }

  rest = @rest_beside(other)
  message = if rest < 0 {
    "it overlaps duty {other.duty} of {other.date}"
  } else {
    "there are {rest} minutes between it and duty {other.duty} of {other.date}, and the least rest is {law.min_rest_minutes}"
  }

  Reason { code: :too_little_rest, message }
}
