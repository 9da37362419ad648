// What several routes send. These are apart from the stored types, so that a field that's added to
// a row isn't sent by accident.
import json { Json }
import time { Date }
import ./blocks { Piece, Trip }
import ./calendar { ClockTime }
import ./duties { Duty }
import ./state { DayKey, State }
import ./weeks { Source }

pub data PieceView {
  id: Text,
  block: Text,
  from: Text,
  starts: ClockTime,
  to: Text,
  ends: ClockTime,
  trips: List<Trip>,
}

pub PieceView is Json

pub fn of_piece(piece: Piece) -> PieceView {
  PieceView {
    id: piece.id(),
    block: piece.block,
    from: piece.from(),
    starts: piece.starts(),
    to: piece.to(),
    ends: piece.ends(),
    trips: piece.trips,
  }
}

pub data DutyView {
  date: Date,
  name: Text,
  starts: ClockTime,
  ends: ClockTime,
  driving_minutes: Int,
  driver: DriverName?,
  source: Source?,
  pieces: List<PieceView>,
}

pub DutyView is Json { writes_null = true }

pub fn of_duty(state: State, key: DayKey, duty: Duty) -> DutyView {
  assignment = state.assignments.get(key)
  DutyView {
    date: key.0,
    name: key.1,
    starts: duty.starts(),
    ends: duty.ends(),
    driving_minutes: duty.driving_minutes(),
    driver: assignment.map(each => of_driver(state, each.driver)),
    source: assignment?.source,
    pieces: duty.pieces.map(piece => of_piece(piece)),
  }
}

pub data DriverName is Json { id: Text, name: Text }

pub fn of_driver(state: State, id: Str) -> DriverName {
  DriverName { id, name: state.drivers.get(id)?.name else panic("drivers are never deleted") }
}

pub data WeekView { week: Date, stage: Text, turn: TurnView? }
pub WeekView is Json { writes_null = true }
pub data TurnView { driver: DriverName, due_at: Moment }

pub fn of_week(state: State, week: Date) -> WeekView {
  stage = state.stage(week)
  turn: TurnView? = if stage is :picking(current) {
    TurnView { driver: of_driver(state, current.driver), due_at: current.due_at() }
  } else {
    none
  }

  WeekView { week, stage: stage.name(), turn }
}
