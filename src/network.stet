// The relief points, where drivers can swap, and how long it takes to get from one to another.
import json { Json }
import ./law { Minutes }

// The name of a stop, a trip, a block or a duty.
pub type Name = Text where 1 <= it.size <= 100, "must have 1 to 100 bytes"

// Each relief point, with the minutes that it takes to reach others from there.
pub data Network { relief_points: Map<Name, Map<Name, Minutes>> }
pub Network is Json

pub fn Network.is_relief_point(self, stop: Str) -> Bool { @relief_points.has(stop) }

// Returns none if the administrator has given no time. It's never guessed from the way back or
// from a route by a third point.
pub fn Network.travel_minutes(self, from: Str, to: Str) -> Minutes? {
  if from == to { return 0 }
  (try @relief_points.get(from)).get(to)
}

// Whether every travel time leads to some other relief point. One that doesn't is a typing mistake.
pub fn Network.is_consistent(self) -> Bool {
  @relief_points.all((from, times) => times.all((to, _) => to != from and @is_relief_point(to)))
}
