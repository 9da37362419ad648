// Values that several files' tests share.
import json
import ./blocks { Piece, Trip }
import ./calendar { ClockTime }
import ./law { BreakTotal, Law }
import ./network { Network }

pub fn usual_law() -> Law {
  Law {
    time_zone: "Europe/London",
    min_break_minutes: 30,
    break_totals: [BreakTotal { duty_over_minutes: 540, break_minutes: 45 }],
    max_driving_without_break_minutes: 270,
    max_daily_driving_minutes: 540,
    max_weekly_driving_minutes: 2_400,
    max_duty_minutes: 780,
    min_rest_minutes: 660,
  }
}

// The pier can be left, but nobody has said how to reach it.
pub const usual_network_json =
  `{"relief_points":{"depot":{"market":10},"market":{"depot":20},"pier":{"market":40}}}`

pub fn usual_network() -> Network {
  json.try_decode<Network>(usual_network_json) else panic("that's a network")
}

pub fn clock(text: Str) -> ClockTime { ClockTime.read(text) else panic("that isn't a time") }

// Reads a trip such as "a depot 08:00 market 09:00".
pub fn trip(line: Str) -> Trip {
  [id, from, departs, to, arrives] = line.words().list() else panic("that isn't a trip")
  Trip { id, from, departs: clock(departs), to, arrives: clock(arrives) }
}

// A piece of one trip, which is written as for `trip`.
pub fn piece(line: Str) -> Piece { Piece { block: "bus", trips: [trip(line)] } }

// After work that ends at 22:00 on `evening`, eleven hours of rest are up at `rested` on `morning`.
pub data Night { zone: Text, evening: Text, morning: Text, rested: ClockTime }

pub fn Night.minute_too_soon(self) -> ClockTime { ClockTime { minutes: @rested.minutes - 1 } }

// These were worked out by hand, from each country's own rule.
pub fn nights_of_clock_changes() -> List<Night> {
  [
    "Europe/London 2027-03-27 2027-03-28 10:00",
    "Europe/London 2027-10-30 2027-10-31 08:00",
    "America/New_York 2027-03-13 2027-03-14 10:00",
    "America/New_York 2027-11-06 2027-11-07 08:00",
    "America/New_York 2027-03-27 2027-03-28 09:00",  // Only Europe's clocks change.
    "Pacific/Auckland 2027-09-25 2027-09-26 10:00",  // In UTC, it's still Saturday.
    "Pacific/Auckland 2027-04-03 2027-04-04 08:00",
    "Australia/Lord_Howe 2027-10-02 2027-10-03 09:30",  // They change by half an hour.
    "Australia/Lord_Howe 2027-04-03 2027-04-04 08:30",
    "America/Santiago 2027-09-04 2027-09-05 10:00",  // Midnight is skipped.
    "America/Santiago 2027-04-03 2027-04-04 08:00",
    "Asia/Tehran 2021-03-21 2021-03-22 10:00",  // This is from one week into the next.
  ].map(line => {
    [zone, evening, morning, rested] = line.words().list() else panic("that isn't a night")
    Night { zone, evening, morning, rested: clock(rested) }
  })
}
