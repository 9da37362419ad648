// A bid is a driver's ranked choices for a week, which pick for her when her turn comes.
import json { Json }
import time { Date }
import ./calendar { ClockTime, ServiceDate }
import ./network { Name }

pub data Choice {
  date: ServiceDate,
  name: Name? = none,
  starts_from: ClockTime? = none,
  ends_by: ClockTime? = none,
}

pub Choice is Json

// The best comes first.
pub type Choices = List<Choice> where it.size <= 30, "must have at most 30 choices"
pub type DutyCount = Int where 0 <= it <= 7

pub data Bid { choices: Choices, min_duties: DutyCount, max_duties: DutyCount }
  where min_duties <= max_duties, "min_duties can't be more than max_duties"

// What came of running a bid, in the turn at that `position` of the queue. Its driver was given the
// duties that it `found` only if it's filled.
pub data Run { position: Size, found: List<(Date, Name)>, is_filled: Bool }
