// What a workable duty is, for duties.stet's claims. None of this runs. It reads the stored fields
// directly, and calls none of the code that it judges.
import ./blocks { Piece }
import ./law { Law }
import ./network { Network }

pub spec fn is_workable(pieces: [Piece], law: Law, network: Network) -> Bool {
  swaps_at_relief_points(pieces, network)
    and reaches_every_bus(pieces, network)
    and breaks_come_in_time(pieces, law, network)
    and breaks_are_enough(pieces, law, network)
    and is_within_daily_limits(pieces, law)
}

pub spec fn start(piece: Piece) -> Int { piece.trips[0].departs.minutes }
pub spec fn end(piece: Piece) -> Int { piece.trips[piece.trips.size - 1].arrives.minutes }

// From the first departure to the last arrival.
spec fn length(pieces: [Piece]) -> Int {
  if pieces.size == 0 { 0 } else { end(pieces[pieces.size - 1]) - start(pieces[0]) }
}

pub spec fn swaps_at_relief_points(pieces: [Piece], network: Network) -> Bool {
  every piece in pieces {
    network.relief_points.has(piece.trips[0].from)
      and network.relief_points.has(piece.trips[piece.trips.size - 1].to)
  }
}

// ## Travel

// The minutes that the driver has to themselves between two pieces, if the journey is known.
spec fn spare_minutes(earlier: Piece, later: Piece, network: Network) -> Int? {
  (here, there) = (earlier.trips[earlier.trips.size - 1].to, later.trips[0].from)
  if here == there { return start(later) - end(earlier) }
  times = network.relief_points.get(here) else return none
  travel = times.get(there) else return none
  start(later) - end(earlier) - travel
}

pub spec fn reaches(earlier: Piece, later: Piece, network: Network) -> Bool {
  spare_minutes(earlier, later, network) is some(spare) and spare >= 0
}

pub spec fn reaches_every_bus(pieces: [Piece], network: Network) -> Bool {
  every at in 1..pieces.size { reaches(pieces[at - 1], pieces[at], network) }
}

// ## Breaks

pub spec fn break_between(earlier: Piece, later: Piece, law: Law, network: Network) -> Int {
  spare = spare_minutes(earlier, later, network) else return 0
  if spare < law.min_break_minutes { 0 } else { spare }
}

// The breaks among the first `count` pieces.
pub spec fn total_breaks(pieces: [Piece], count: Int, law: Law, network: Network) -> Int {
  if count <= 1 or count > pieces.size { return 0 }
  total_breaks(pieces, count - 1, law, network)
    + break_between(pieces[count - 2], pieces[count - 1], law, network)
}

// The driving since the last break, once `count` pieces have been worked.
pub spec fn driven_since_break(pieces: [Piece], count: Int, law: Law, network: Network) -> Int {
  claim result >= 0

  if count <= 0 or count > pieces.size { return 0 }
  latest = end(pieces[count - 1]) - start(pieces[count - 1])
  if count == 1 or break_between(pieces[count - 2], pieces[count - 1], law, network) > 0 {
    latest
  } else {
    driven_since_break(pieces, count - 1, law, network) + latest
  }
}

pub spec fn breaks_come_in_time(pieces: [Piece], law: Law, network: Network) -> Bool {
  every count in 1..pieces.size + 1 {
    driven_since_break(pieces, count, law, network) <= law.max_driving_without_break_minutes
  }
}

pub spec fn breaks_are_enough(pieces: [Piece], law: Law, network: Network) -> Bool {
  every rule in law.break_totals {
    if length(pieces) > rule.duty_over_minutes {
      total_breaks(pieces, pieces.size, law, network) >= rule.break_minutes
    }
  }
}

// ## Driving

pub spec fn driving(pieces: [Piece]) -> Int { pieces.sum(piece => end(piece) - start(piece)) }

pub spec fn is_within_daily_limits(pieces: [Piece], law: Law) -> Bool {
  driving(pieces) <= law.max_daily_driving_minutes and length(pieces) <= law.max_duty_minutes
}

// ## The harm that those rules are there to prevent

// No driver is wanted on two buses at once, however far apart they are in the duty.
pub proof fn never_on_two_buses(
  pieces: [Piece],
  law: Law,
  network: Network,
  first: Int,
  second: Int,
) {
  require is_workable(pieces, law, network), 0 <= first < second < pieces.size
  claim end(pieces[first]) <= start(pieces[second])
  decreases second

  // Each piece starts after the one before it ends, and induction does the rest.
  prove reaches(pieces[second - 1], pieces[second], network)

  if first < second - 1 { never_on_two_buses(pieces, law, network, first, second - 1) }
}

// No one piece keeps a driver at the wheel for longer than the law allows, wherever it comes.
pub proof fn no_piece_is_too_long(pieces: [Piece], law: Law, network: Network, at: Int) {
  require is_workable(pieces, law, network), 0 <= at < pieces.size
  claim end(pieces[at]) - start(pieces[at]) <= law.max_driving_without_break_minutes

  prove driven_since_break(pieces, at + 1, law, network) <= law.max_driving_without_break_minutes
}
