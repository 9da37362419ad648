// Whether every trip of a day has exactly one driver.
import ./blocks { Block }
import ./duties { Duty }
import ./reasons { Reason }

pub data Staffing { name: Text, duty: Duty, driver: Text? }

pub spec fn times_in(duty: Duty, id: Text) -> Int {
  duty.pieces.sum(piece => piece.trips.count(trip => trip.id == id))
}

spec fn times_planned(day: [Staffing], id: Text) -> Int { day.sum(each => times_in(each.duty, id)) }

pub spec fn drivers_of(day: [Staffing], id: Text) -> Int {
  day.sum(each => if each.driver is none { 0 } else { times_in(each.duty, id) })
}

// Returns what's missing from a day, which is nothing just when every duty has a driver and every
// trip has exactly one.
pub fn problems(blocks: [Block], day: [Staffing]) -> List<Reason> {
  claim result.is_empty()
    == (day.all(each => each.driver is not none) and every block in blocks {
      every trip in block.trips { drivers_of(day, trip.id) == 1 }
    })

  counts = count_trips(day)
  var found = day.filter(each => each.driver is none).map(each => {
    Reason { code: :no_driver, message: "the duty has no driver", duty: each.name }
  })

  prove if found.is_empty() {
    every id: Text { drivers_of(day, id) == times_planned(day, id) }
  }

  trips = blocks.flat_map(
    block => block.trips.filter(trip => counts.get(trip.id) != 1).map(trip => trip.id)
  )
  if not trips.is_empty() {
    message = "{trips.size.with_noun("trip is", "trips are")} not in exactly one duty"
    found.push(Reason { code: :trips_not_covered, message, trips })
  }

  found
}

// How many times each trip is in a duty, by id.
fn count_trips(day: [Staffing]) -> Map<Text, Int> {
  claim every id: Text { (result.get(id) else 0) == times_planned(day, id) }

  var counts = Map<Text, Int>()
  for each in day { add_trips(edit counts, each.duty) }

  counts
}

fn add_trips(edit counts: Map<Text, Int>, duty: Duty) {
  claim every id: Text {
    (counts.get(id) else 0) == ((old counts).get(id) else 0) + times_in(duty, id)
  }

  for piece in duty.pieces {
    for trip in piece.trips { counts.get_or_insert(trip.id, 0) += 1 }
  }
}
