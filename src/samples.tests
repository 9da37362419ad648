// Values that several files' tests share.
import json
import ./blocks { Piece, Trip }
import ./calendar { ClockTime }
import ./law { BreakTotal, Law }
import ./network { Network }

pub fn usual_law() -> Law {
  Law {
    time_zone: "Europe/London",
    min_break_minutes: 30,
    break_totals: [BreakTotal { duty_over_minutes: 540, break_minutes: 45 }],
    max_driving_without_break_minutes: 270,
    max_daily_driving_minutes: 540,
    max_weekly_driving_minutes: 2_400,
    max_duty_minutes: 780,
    min_rest_minutes: 660,
  }
}

// The pier can be left, but nobody has said how to reach it.
pub const usual_network_json =
  `{"relief_points":{"depot":{"market":10},"market":{"depot":20},"pier":{"market":40}}}`

pub fn usual_network() -> Network {
  json.try_decode<Network>(usual_network_json) else panic("that's a network")
}

pub fn clock(text: Str) -> ClockTime { ClockTime.read(text) else panic("that isn't a time") }

// Reads a trip such as "a depot 08:00 market 09:00".
pub fn trip(line: Str) -> Trip {
  [id, from, departs, to, arrives] = line.words().list() else panic("that isn't a trip")
  Trip { id, from, departs: clock(departs), to, arrives: clock(arrives) }
}

// A piece of one trip, which is written as for `trip`.
pub fn piece(line: Str) -> Piece { Piece { block: "bus", trips: [trip(line)] } }
