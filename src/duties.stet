// A duty is one driver's working day. This decides whether a list of pieces makes a workable one.
import ./blocks { Piece }
import ./calendar { ClockTime }
import ./duty_spec
import ./law { Law }
import ./network { Network }
import ./reasons { Reason }

// In the order that they're worked.
pub type Pieces = List<Piece> where 1 <= it.size <= 50

pub data Duty { pieces: Pieces }

pub fn Duty.starts(self) -> ClockTime { @pieces[0].starts() }
pub fn Duty.ends(self) -> ClockTime { @pieces[@pieces.size - 1].ends() }
pub fn Duty.driving_minutes(self) -> Int { @pieces.sum(piece => piece.driving_minutes()) }

// Returns every reason that the duty can't be worked, so an empty list accepts it.
pub fn Duty.problems(self, law: Law, network: Network) -> List<Reason> {
  claim result.is_empty() == duty_spec.is_workable(@pieces, law, network)

  @relief_problems(network)
    + @travel_problems(network)
    + @stretch_problems(law, network)
    + @break_total_problems(law, network)
    + @length_problems(law)
}

// A block's cuts were checked when they were made, but relief points can be closed afterward.
fn Duty.relief_problems(self, network: Network) -> List<Reason> {
  claim result.is_empty() == duty_spec.swaps_at_relief_points(@pieces, network)

  @pieces
    .filter(
      piece => not (network.is_relief_point(piece.from()) and network.is_relief_point(piece.to()))
    )
    .map(piece => Reason {
      code: :not_a_relief_point,
      message: "piece {piece.id()} runs from {piece.from()} to {piece.to()}, which aren't both relief points",
    })
}

fn Duty.travel_problems(self, network: Network) -> List<Reason> {
  claim result.is_empty() == duty_spec.reaches_every_bus(@pieces, network)

  var found = List<Reason>()
  for at in 1..@pieces.size {
    if travel_problem(@pieces[at - 1], @pieces[at], network) is some(reason) { found.push(reason) }
  }

  found
}

fn travel_problem(earlier: Piece, later: Piece, network: Network) -> Reason? {
  claim (result is none) == duty_spec.reaches(earlier, later, network)

  gap = later.starts().minutes - earlier.ends().minutes
  if gap < 0 {
    message = "piece {later.id()} starts at {later.starts()}, before piece {earlier.id()} ends at {earlier.ends()}"
    return Reason { code: :pieces_overlap, message }
  }

  travel = network.travel_minutes(earlier.to(), later.from()) else {
    message = "there's no travel time from {earlier.to()} to {later.from()}, where piece {later.id()} starts"
    return Reason { code: :no_travel_time, message }
  }

  if travel <= gap { return none }
  message = "it takes {travel} minutes from {earlier.to()} to {later.from()}, and there are only {gap} before piece {later.id()}"
  Reason { code: :cannot_reach_bus, message }
}

// The break between two pieces, which is what's left once the driver has travelled. It's 0 if
// that's too short to count, or if the travel time isn't known.
fn break_between(earlier: Piece, later: Piece, law: Law, network: Network) -> Int {
  claim result == duty_spec.break_between(earlier, later, law, network)
  claim 0 <= result <= 48 * 60

  travel = network.travel_minutes(earlier.to(), later.from()) else return 0
  free = later.starts().minutes - earlier.ends().minutes - travel
  if free >= law.min_break_minutes { free } else { 0 }
}

fn Duty.break_minutes(self, law: Law, network: Network) -> Int {
  claim result == duty_spec.total_breaks(@pieces, @pieces.size, law, network)

  var total = 0
  for at in 1..@pieces.size {
    total += break_between(@pieces[at - 1], @pieces[at], law, network)
  }

  total
}

fn Duty.stretch_problems(self, law: Law, network: Network) -> List<Reason> {
  claim result.is_empty() == duty_spec.breaks_come_in_time(@pieces, law, network)

  limit = law.max_driving_without_break_minutes
  var found = List<Reason>(), driven = 0
  for at, piece in @pieces {
    invariant driven == duty_spec.driven_since_break(@pieces, at, law, network)
    invariant found.is_empty() == every done in 1..at + 1 {
      duty_spec.driven_since_break(@pieces, done, law, network) <= limit
    }

    if at > 0 and break_between(@pieces[at - 1], piece, law, network) > 0 { driven = 0 }
    driven += piece.driving_minutes()
    if driven > limit {
      message = "by {piece.ends()} there are {driven} minutes of driving with no break of {law.min_break_minutes} minutes apart from travel, and the limit is {limit}"
      found.push(Reason { code: :too_long_without_break, message })
    }
  }

  found
}

fn Duty.break_total_problems(self, law: Law, network: Network) -> List<Reason> {
  claim result.is_empty() == duty_spec.breaks_are_enough(@pieces, law, network)

  (length, breaks) = (@ends().minutes - @starts().minutes, @break_minutes(law, network))
  law.break_totals
    .filter(rule => length > rule.duty_over_minutes and breaks < rule.break_minutes)
    .map(rule => Reason {
      code: :too_little_break_time,
      message: "a duty of over {rule.duty_over_minutes} minutes needs {rule.break_minutes} minutes of breaks apart from travel, and this has {breaks}",
    })
}

fn Duty.length_problems(self, law: Law) -> List<Reason> {
  claim result.is_empty() == duty_spec.is_within_daily_limits(@pieces, law)

  (length, driving) = (@ends().minutes - @starts().minutes, @driving_minutes())
  var found = List<Reason>()
  if driving > law.max_daily_driving_minutes {
    message =
      "it has {driving} minutes of driving, and the limit is {law.max_daily_driving_minutes}"
    found.push(Reason { code: :too_much_daily_driving, message })
  }

  if length > law.max_duty_minutes {
    message = "it lasts {length} minutes, and the limit is {law.max_duty_minutes}"
    found.push(Reason { code: :duty_too_long, message })
  }

  found
}
