// Tests of what happens when a driver is taken off a duty that has begun.
import server/scenarios { Reply, TestClient }
import ./scenes {
  Garage, assign_duty, busy_garage, codes, monday, pick_duties, set_clock, tuesday, with_server,
}

with scenarios

// Every turn is over, and Ann has just driven the first piece of "night". No other duty has a
// driver.
fn halfway_through_the_night() -> Garage {
  garage = busy_garage()
  expect pick_duties(garage.ann, monday, ["{monday}/night"]).status() == 200
  for driver in [garage.bo, garage.cy] { expect pick_duties(driver, monday, []).status() == 200 }
  set_clock(tuesday, "00:10")
  garage
}

fn take_off_night(scheduler: TestClient, query: Str = "") -> Reply {
  scheduler.delete("/days/{monday}/duties/night/driver{query}")
}

test "a driver who is relieved keeps her rest" {
  with_server(() => {
    Garage { sam, ann, bo, .. } = halfway_through_the_night()
    expect take_off_night(sam).status() == 204
    expect assign_duty(sam, monday, "night", bo.id).status() == 200

    for name in ["ten", "near"] {
      expect codes(assign_duty(sam, tuesday, name, ann.id)) == "too_little_rest"
    }

    expect assign_duty(sam, tuesday, "exact", ann.id).status() == 200
  })
}
