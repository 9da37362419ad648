// A block is one bus's trips for a day.
import json { Json }
import ./calendar { ClockTime }
import ./network { Name, Network }
import ./reasons { Reason }

pub data Trip { id: Name, from: Name, departs: ClockTime, to: Name, arrives: ClockTime }
  where departs.minutes < arrives.minutes,
    "must arrive after it departs (write 00:30 the next morning as 24:30)"

pub Trip is Json

pub type Trips = List<Trip> where 1 <= it.size <= 500, "must have 1 to 500 trips"

pub data Block { trips: Trips }

// Why one bus couldn't run these trips, or no driver could get on or off it.
pub fn Block.problems(self, network: Network) -> List<Reason> {
  var found = List<Reason>(), ids = Set<Text>()
  for at, trip in @trips {
    if ids.has(trip.id) {
      found.push(Reason { code: :repeated_trip, message: "trip {trip.id} is listed twice" })
    }

    ids.add(trip.id)
    if at > 0 { found.append(connection_problems(@trips[at - 1], trip)) }
  }

  found.append(relief_problems(network, @trips[0].from, "the block starts"))
  found.append(relief_problems(network, @trips[@trips.size - 1].to, "the block ends"))
  found
}

fn connection_problems(earlier: Trip, later: Trip) -> List<Reason> {
  var found = List<Reason>()
  if later.departs.minutes < earlier.arrives.minutes {
    message = "trip {later.id} departs at {later.departs}, before trip {earlier.id} arrives at {earlier.arrives}"
    found.push(Reason { code: :trips_overlap, message })
  }

  if later.from != earlier.to {
    message = "trip {later.id} leaves from {later.from}, but trip {earlier.id} ends at {earlier.to}"
    found.push(Reason { code: :trips_do_not_connect, message })
  }

  found
}

fn relief_problems(network: Network, stop: Str, event: Str) -> List<Reason> {
  if network.is_relief_point(stop) { return [] }
  [Reason { code: :not_a_relief_point, message: "{event} at {stop}, which isn't a relief point" }]
}
