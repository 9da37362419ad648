// Tests of what happens when a driver is taken off a duty that has begun.
import tasks
import server/scenarios { Reply, TestClient, kill, start }
import ./law { Law }
import ./replies { codes, items }
import ./samples { usual_law }
import ./scenes {
  Garage, assign_duty, busy_garage, candidates, monday, pass, pick_duties, set_clock, tuesday,
  with_server,
}

with scenarios

// Every turn is over, and Ann has just driven the first piece of "night". No other duty has a
// driver.
fn halfway_through_the_night() -> Garage {
  garage = busy_garage()
  expect pick_duties(garage.ann, monday, ["{monday}/night"]).status() == 200
  for driver in [garage.bob, garage.cat] { expect pass(driver).status() == 200 }
  set_clock(tuesday, "00:10")
  garage
}

fn take_off_night(scheduler: TestClient, query: Str = "") -> Reply {
  scheduler.delete("/days/{monday}/duties/night/driver{query}")
}

// Such as "2027-03-08 night 20:00 28:00 ann".
fn records(client: TestClient) -> List<Text> {
  roster = client.get("/weeks/{monday}/roster")
  items(roster, "relieved").map(record => {
    ["date", "name", "starts", "ends", "driver.name"]
      .map(field => roster.text_at("{record}.{field}"))
      .join(" ")
  })
}

const anns_record = "2027-03-08 night 20:00 28:00 ann"

test "a driver who is taken off keeps her rest" {
  with_server(() => {
    Garage { sam, ann, bob, .. } = halfway_through_the_night()
    expect take_off_night(sam).status() == 204
    expect assign_duty(sam, monday, "night", bob.id).status() == 200
    expect sam.get("/weeks/{monday}/roster").text_at("duties.1.driver.name") == "bob"
    expect records(ann.client) == [anns_record]

    kill()
    start([])
    expect candidates(sam, tuesday, "ten") == "cat"
    for name in ["ten", "near"] {
      expect codes(assign_duty(sam, tuesday, name, ann.id)) == "too_little_rest"
    }

    expect assign_duty(sam, tuesday, "exact", ann.id).status() == 200
  })
}

test "a record is left from the first departure on, unless the driver was absent" {
  with_server(() => {
    Garage { sam, ann, .. } = halfway_through_the_night()
    (date, time_of_day, query, is_recorded) = each(
      (monday, "19:59", "", false),
      (monday, "20:00", "", true),
      (tuesday, "00:10", "?absent=false", true),
      (tuesday, "00:10", "?absent=true", false),
    )
    set_clock(date, time_of_day)
    expect take_off_night(sam, query).status() == 204
    given = assign_duty(sam, tuesday, "ten", ann.id)
    if is_recorded {
      expect records(sam) == [anns_record] and codes(given) == "too_little_rest"
    } else {
      expect records(sam).is_empty() and given.status() == 200
    }
  })
}

test "absent is true or false, and nothing else" {
  with_server(() => {
    sam = halfway_through_the_night().sam
    for value in ["maybe", "", "1", "0", "on", "off", "yes", "TRUE", "true+", "true&absent=maybe"] {
      expect take_off_night(sam, "?absent={value}").status() == 400
    }

    expect sam.get("/days/{monday}/duties/night").text_at("driver.name") == "ann"
  })
}

test "a record outlasts its duty, and counts for every limit" {
  with_server(() => {
    Garage { admin, sam, ann, .. } = halfway_through_the_night()
    expect take_off_night(sam).status() == 204
    expect sam.delete("/days/{monday}/duties/night").status() == 204
    rejected = sam.post("/weeks/{monday}/withdraw", "")
    expect codes(rejected) == "duty_has_begun" and rejected.text_at("reasons.0.duty") == "night"

    expect codes(assign_duty(sam, tuesday, "ten", ann.id)) == "too_little_rest"
    expect codes(assign_duty(sam, monday, "dawn", ann.id)) == "second_duty_in_day"
    scenes.set_rules(admin, Law { ..usual_law(), max_weekly_driving_minutes: 629 })
    expect codes(assign_duty(sam, tuesday, "exact", ann.id)) == "too_much_weekly_driving"
    scenes.set_rules(admin, Law { ..usual_law(), max_weekly_driving_minutes: 630 })
    expect assign_duty(sam, tuesday, "exact", ann.id).status() == 200
  })
}

test "a duty is cut down to what she drove by giving it to her again" {
  with_server(() => {
    Garage { sam, ann, .. } = halfway_through_the_night()
    expect take_off_night(sam).status() == 204
    expect scenes.join_pieces(sam, monday, "night", ["first"]).status() == 200
    expect records(sam) == [anns_record]
    expect candidates(sam, monday, "night") == "cat bob ann"

    expect assign_duty(sam, monday, "night", ann.id).status() == 200
    expect records(sam).is_empty()
    rejected = assign_duty(sam, tuesday, "ten", ann.id)
    expect codes(rejected) == "too_little_rest" and rejected.contains("600 minutes")
    expect assign_duty(sam, tuesday, "near", ann.id).status() == 200
  })
}

test "newer rules judge her other duties by a record, which stays if she's refused its duty" {
  with_server(() => {
    Garage { admin, sam, ann, .. } = halfway_through_the_night()
    expect assign_duty(sam, tuesday, "exact", ann.id).status() == 200
    expect take_off_night(sam).status() == 204
    scenes.set_rules(admin, Law { ..usual_law(), min_rest_minutes: 661 })
    rejected = sam.post("/weeks/{monday}/finalize", "")
    expect codes(rejected) == "no_driver no_driver no_driver no_driver too_little_rest"
    expect rejected.text_at("reasons.1.duty") == "night"
    expect rejected.text_at("reasons.4.duty") == "exact"
    expect sam.get("/weeks/{monday}/problems").json_at("problems") == rejected.json_at("reasons")

    expect codes(assign_duty(sam, monday, "night", ann.id)) == "too_little_rest"
    expect records(sam) == [anns_record]
  })
}

test "a record counts against a pick in the next week" {
  with_server(() => {
    Garage { sam, ann, .. } = halfway_through_the_night()
    (sunday, next_monday) = ("2027-03-14", "2027-03-15")
    scenes.add_duty(sam, sunday, "owl", "22:00", "26:00")
    scenes.add_duty(sam, next_monday, "lark", "12:59", "16:00")
    expect assign_duty(sam, sunday, "owl", ann.id).status() == 200
    set_clock(sunday, "23:00")
    expect sam.delete("/days/{sunday}/duties/owl/driver").status() == 204

    expect scenes.publish(sam, next_monday).status() == 200
    expect codes(pick_duties(ann, next_monday, ["{next_monday}/lark"])) == "too_little_rest"
    expect sam.post("/weeks/{next_monday}/withdraw", "").status() == 200
  })
}

test "each driver of a duty has their own record, and a withdrawal names the duty once" {
  with_server(() => {
    Garage { sam, bob, cat, .. } = halfway_through_the_night()
    for driver in [cat, bob, bob] {
      expect take_off_night(sam).status() == 204
      expect assign_duty(sam, monday, "night", driver.id).status() == 200
    }

    expect codes(sam.post("/weeks/{monday}/withdraw", "")) == "duty_has_begun"
    expect take_off_night(sam, "?absent=true").status() == 204
    expect records(sam) == [anns_record, "2027-03-08 night 20:00 28:00 cat"]
  })
}

test "a driver's rest holds even at the moment that she's taken off" {
  with_server(() => {
    Garage { sam, ann, .. } = halfway_through_the_night()
    statuses = simulate(only: [], () => tasks.map_index(2, at => {
      if at == 0 {
        take_off_night(sam).status()
      } else {
        assign_duty(sam, tuesday, "ten", ann.id).status()
      }
    }))

    expect statuses == [204, 422]
  })
}

// Monday's "x" has these pieces of one bus. Ann has picked it, and every turn is over.
fn ann_has_x(trips: [Str], pieces: List<Text>) -> Garage {
  garage = scenes.staffed_garage(drivers: 3)
  expect scenes.load_block(garage.sam, monday, "bus", trips).status() == 200
  expect scenes.join_pieces(garage.sam, monday, "x", pieces).status() == 200
  expect scenes.publish(garage.sam, monday).status() == 200
  expect pick_duties(garage.ann, monday, ["{monday}/x"]).status() == 200
  for driver in [garage.bob, garage.cat] { expect pass(driver).status() == 200 }
  garage
}

fn take_off_x(scheduler: TestClient, time_of_day: Str) {
  set_clock(monday, time_of_day)
  expect scheduler.delete("/days/{monday}/duties/x/driver").status() == 204
}

test "a later piece under the same name doesn't wipe out the work that she did" {
  with_server(() => {
    Garage { sam, ann, bob, .. } =
      ann_has_x(["a depot 06:00 depot 10:30", "b depot 10:30 depot 15:00"], ["a"])
    take_off_x(sam, "09:04")
    expect scenes.join_pieces(sam, monday, "x", ["b"]).status() == 200
    expect candidates(sam, monday, "x") == "cat bob"
    expect codes(assign_duty(sam, monday, "x", ann.id)) == "second_duty_in_day"
    expect assign_duty(sam, monday, "x", bob.id).status() == 200

    kill()
    start([])
    expect records(sam) == ["2027-03-08 x 06:00 10:30 ann"]
    expect codes(sam.post("/weeks/{monday}/withdraw", "")) == "duty_has_begun"
  })
}

test "a duty replaces her record only if its first departure is the same, to the minute" {
  with_server(() => {
    Garage { sam, ann, .. } =
      ann_has_x(["a depot 06:00 depot 10:30", "b depot 11:00 depot 15:00"], ["a", "b"])
    take_off_x(sam, "09:04")
    for trip in ["later depot 06:01 depot 10:30", "sooner depot 05:59 depot 10:29"] {
      expect scenes.load_block(sam, monday, trip.cut(' ').0, [trip]).status() == 200
    }

    for piece in ["b", "later", "sooner"] {
      expect scenes.join_pieces(sam, monday, "x", [piece]).status() == 200
      expect codes(assign_duty(sam, monday, "x", ann.id)) == "second_duty_in_day"
    }

    expect scenes.join_pieces(sam, monday, "x", ["a"]).status() == 200
    expect assign_duty(sam, monday, "x", ann.id).status() == 200
    expect records(sam).is_empty()
  })
}

test "a copied duty of the same name doesn't wipe out her record" {
  with_server(() => {
    Garage { sam, ann, .. } = ann_has_x(["a depot 20:00 depot 24:00"], ["a"])
    scenes.add_duty(sam, tuesday, "x", "05:00", "08:00")
    take_off_x(sam, "21:00")
    for path in ["duties/x", "blocks/bus"] {
      expect sam.delete("/days/{monday}/{path}").status() == 204
    }

    expect scenes.copy_day(sam, tuesday, monday).status() == 200
    expect codes(assign_duty(sam, monday, "x", ann.id)) == "second_duty_in_day"
    expect codes(assign_duty(sam, tuesday, "x", ann.id)) == "too_little_rest"
  })
}
