// A block is one bus's trips for a day. Cuts between its trips divide it into pieces.
import json { Json }
import server/store
import ./calendar { ClockTime }
import ./network { Name, Network }
import ./reasons { Reason }

pub data Trip { id: Name, from: Name, departs: ClockTime, to: Name, arrives: ClockTime }
  where departs.minutes < arrives.minutes,
    "must arrive after it departs (write 00:30 the next morning as 24:30)"

pub Trip is Json

pub type Trips = List<Trip> where 1 <= it.size <= 500, "must have 1 to 500 trips"

// The ids of the trips after which the driver changes, as they're sent. One may be repeated.
pub type Cuts = List<Name> where it.size <= 500, "must have at most 500 cuts"

pub data Block { trips: Trips, cut_after: Set<Name> }

pub Block is store.Row {
  version = 2
  fn upgrade(take old: BlockV1) -> Block {
    Block { trips: old.trips, cut_after: Set.of(old.cut_after) }
  }
}

// A block as earlier builds saved it, with any repeats.
data BlockV1 { trips: Trips, cut_after: Cuts }
pub BlockV1 is store.Row

// The trips from one cut to the next, which one driver works without leaving the bus.
pub data Piece { block: Name, trips: Trips }
  where trips[0].departs.minutes < trips[trips.size - 1].arrives.minutes

// A piece is known by its first trip, so that a cut elsewhere in the block doesn't rename it.
pub fn Piece.id(self) -> Name { @trips[0].id }

pub fn Piece.from(self) -> Name { @trips[0].from }
pub fn Piece.to(self) -> Name { @trips[@trips.size - 1].to }
pub fn Piece.starts(self) -> ClockTime { @trips[0].departs }
pub fn Piece.ends(self) -> ClockTime { @trips[@trips.size - 1].arrives }

// Layovers count, since the driver stays with the bus.
pub fn Piece.driving_minutes(self) -> Int { @ends().minutes - @starts().minutes }

pub fn Block.pieces(self, name: Name) -> List<Piece> {
  // Cutting never loses, repeats or reorders a trip.
  claim result.flat_map(piece => piece.trips) == @trips

  var pieces = List<Piece>(), first = 0
  for at, trip in @trips {
    invariant first <= at and pieces.flat_map(piece => piece.trips) == @trips[..first]

    if at == @trips.size - 1 or @cut_after.has(trip.id) {
      pieces.push(Piece { block: name, trips: copy @trips[first..at + 1] })
      first = at + 1
    }
  }

  pieces
}

spec fn connects(earlier: Trip, later: Trip) -> Bool {
  earlier.arrives.minutes <= later.departs.minutes and earlier.to == later.from
}

// Why one bus couldn't run these trips, or drivers couldn't get on and off where it's cut.
pub fn Block.problems(self, network: Network) -> List<Reason> {
  // Breaks and rest go by a piece's first and last trips alone, so the others have to lie between.
  claim if result.is_empty() {
    every at in 1..@trips.size { connects(@trips[at - 1], @trips[at]) }
  }

  // Coverage knows a trip by its id, so a repeated one could go without a driver.
  claim if result.is_empty() { @trips.all_distinct(trip => trip.id) }

  // So the limit on a day's trips bounds its size too, and one change can write all of it.
  claim if result.is_empty() { @cut_after.size < @trips.size }

  var found = List<Reason>(), ids = Set<Text>()
  for at, trip in @trips {
    invariant every earlier in @trips[..at] { ids.has(earlier.id) }
    invariant if found.is_empty() { @trips[..at].all_distinct(each => each.id) }

    if ids.has(trip.id) {
      found.push(Reason { code: :repeated_trip, message: "trip {trip.id} is listed twice" })
    }

    ids.add(trip.id)
    if at > 0 { found.append(connection_problems(@trips[at - 1], trip)) }
  }

  found.append(relief_problems(network, @trips[0].from, "the block starts"))
  found.append(relief_problems(network, @trips[@trips.size - 1].to, "the block ends"))
  cuts = @cut_after.keys()
  for id in cuts { found.append(@cut_problems(network, id)) }
  proof {
    // Each cut is after a different trip, and none is after the last.
    if found.is_empty() {
      pigeonhole(cuts, id => id, @trips[..@trips.size - 1].map(trip => trip.id))
    }
  }

  found
}

fn Block.cut_problems(self, network: Network, id: Str) -> List<Reason> {
  claim if result.is_empty() {
    any trip in @trips[..@trips.size - 1] { trip.id == id }
  }

  trip = @trips[..@trips.size - 1].first_where(each => each.id == id) else return [
    Reason { code: :bad_cut, message: "the block has no trip {id} with another after it" },
  ]

  relief_problems(network, trip.to, "the cut after trip {id} is")
}

fn connection_problems(earlier: Trip, later: Trip) -> List<Reason> {
  claim result.is_empty() == connects(earlier, later)

  var found = List<Reason>()
  if later.departs.minutes < earlier.arrives.minutes {
    message = "trip {later.id} departs at {later.departs}, before trip {earlier.id} arrives at {earlier.arrives}"
    found.push(Reason { code: :trips_overlap, message })
  }

  if later.from != earlier.to {
    message = "trip {later.id} leaves from {later.from}, but trip {earlier.id} ends at {earlier.to}"
    found.push(Reason { code: :trips_do_not_connect, message })
  }

  found
}

fn relief_problems(network: Network, stop: Str, event: Str) -> List<Reason> {
  if network.is_relief_point(stop) { return [] }
  [Reason { code: :not_a_relief_point, message: "{event} at {stop}, which isn't a relief point" }]
}
