// The stages that a week goes through, and its queue of drivers.
import json { Json }

pub type TurnMinutes = Int where 1 <= it <= 10_080

// `position` is the driver's place in the week's queue, from 0. Every turn is given `minutes`.
pub data Turn { position: Size, driver: Text, began_at: Moment, minutes: TurnMinutes }

pub fn Turn.due_at(self) -> Moment { @began_at + 1m * @minutes }

// Schedulers build a `draft`, and publish it for `picking`. After the last turn they're `assigning`
// what's left, until they make the roster `final`.
pub type Stage = draft | picking(Turn) | assigning | final

pub table Stage.name(self) -> Literal {
  :draft      => "draft"
  :picking(_) => "picking"
  :assigning  => "assigning"
  :final      => "final"
}

// The schedule stands still during picking, so that every driver chooses from the same duties.
pub fn Stage.allows_schedule_changes(self) -> Bool { self is :draft | :assigning }

// Whether the turn at this position of the queue is over.
pub fn Stage.is_past(self, position: Int) -> Bool {
  match self {
    :draft => false
    :picking(turn) => position < turn.position
    :assigning | :final => true
  }
}

pub type Outcome = waiting | picked | missed
pub Outcome is Json

// One place in a week's queue.
pub data Place { driver: Text, outcome: Outcome = :waiting }

pub type Source = picked | assigned
pub Source is Json

// Who works a duty, and whether they chose it.
pub data Assignment { driver: Text, source: Source }
