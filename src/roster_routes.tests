import tasks
import server/scenarios { Reply, TestClient, move_clock }
import ./law
import ./replies { codes, column }
import ./samples { usual_law }
import ./scenes {
  Garage, assign_duty, candidates, join_pieces, load_block, monday, pass, pick_duties, publish,
  small_garage, tuesday, with_server,
}

with scenarios

// Ann picks Monday's "night", and the others pass, which leaves Tuesday's "early" and "late".
fn after_picking() -> Garage {
  garage = small_garage()
  expect publish(garage.sam, monday).status() == 200
  expect pick_duties(garage.ann, monday, ["{monday}/night"]).status() == 200
  for driver in [garage.bob, garage.cat] { expect pass(driver).status() == 200 }
  garage
}

test "a scheduler can't hand out a duty until every driver has had a turn" {
  with_server(() => {
    Garage { sam, ann, cat, .. } = small_garage()
    expect assign_duty(sam, tuesday, "late", cat.id).text_at("error") == "wrong_stage"
    expect cat.client.get("/weeks/{monday}/roster").status() == 403

    expect publish(sam, monday).status() == 200
    expect pick_duties(ann, monday, ["{monday}/night"]).status() == 200
    expect assign_duty(sam, tuesday, "late", cat.id).text_at("error") == "wrong_stage"
    expect sam.delete("/days/{monday}/duties/night/driver").text_at("error") == "wrong_stage"
  })
}

test "a leftover duty goes only to a driver who could have picked it" {
  with_server(() => {
    Garage { sam, ann, bob, cat, .. } = after_picking()
    expect candidates(sam, tuesday, "early") == "cat bob"
    expect candidates(sam, tuesday, "late") == "cat bob ann"
    expect codes(assign_duty(sam, tuesday, "early", ann.id)) == "too_little_rest"
    expect codes(assign_duty(sam, tuesday, "early", "nobody")) == "not_an_active_driver"
    expect assign_duty(sam, tuesday, "early", cat.id).text_at("source") == "assigned"
    expect codes(assign_duty(sam, tuesday, "early", bob.id)) == "duty_taken"
    expect codes(assign_duty(sam, tuesday, "late", cat.id)) == "second_duty_in_day"

    roster = bob.client.get("/weeks/{monday}/roster")
    expect roster.text_at("duties.0.driver.name") == "ann"
    expect roster.text_at("duties.1.driver.name") == "cat"
    expect roster.json_at("duties.2.driver") == "null"

    own = cat.client.get("/weeks/{monday}/my-duties")
    expect own.int_at("duties.size") == 1 and own.text_at("duties.0.name") == "early"
  })
}

test "a duty can't change until its driver is taken off" {
  with_server(() => {
    sam = after_picking().sam
    expect sam.delete("/days/{monday}/duties/night").text_at("error") == "has_driver"
    expect join_pieces(sam, monday, "night", ["night"]).text_at("error") == "has_driver"
    expect sam.delete("/days/{monday}/duties/night/driver").status() == 204
    expect sam.delete("/days/{monday}/duties/night").status() == 204
  })
}

test "two duties that clash can't both be given to a driver at the same moment" {
  with_server(() => {
    Garage { sam, bob, .. } = after_picking()
    expect sam.delete("/days/{monday}/duties/night/driver").status() == 204
    duties = [(monday, "night"), (tuesday, "early")]
    statuses = simulate(only: [], () => {
      tasks.map_index(2, at => assign_duty(sam, duties[at].0, duties[at].1, bob.id).status())
    })

    expect statuses.has(200) and statuses.has(422)
  })
}

fn post(scheduler: TestClient, step: Str) -> Reply { scheduler.post("/weeks/{monday}/{step}", "") }

// Gives "early" to Bob and "late" to Ann, whose rest before it is exactly eleven hours.
fn fully_assigned() -> Garage {
  garage = after_picking()
  expect assign_duty(garage.sam, tuesday, "early", garage.bob.id).status() == 200
  expect assign_duty(garage.sam, tuesday, "late", garage.ann.id).status() == 200
  garage
}

test "a roster is finalized only once every trip has a driver" {
  with_server(() => {
    Garage { sam, bob, cat, .. } = after_picking()
    sunday = "2027-03-14"
    expect load_block(sam, sunday, "extra", ["x depot 08:00 depot 09:00"]).status() == 200
    expect assign_duty(sam, tuesday, "early", bob.id).status() == 200
    rejected = post(sam, "finalize")
    expect codes(rejected) == "no_driver trips_not_covered"
    expect rejected.text_at("reasons.0.duty") == "late"
    expect rejected.text_at("reasons.1.date") == sunday
      and rejected.json_at("reasons.1.trips") == `["x"]`
    expect sam.get("/weeks/{monday}/problems").json_at("problems") == rejected.json_at("reasons")

    expect assign_duty(sam, tuesday, "late", cat.id).status() == 200
    expect join_pieces(sam, sunday, "extra", ["x"]).status() == 200
    expect codes(post(sam, "finalize")) == "no_driver"
    expect assign_duty(sam, sunday, "extra", cat.id).status() == 200
    expect post(sam, "finalize").text_at("stage") == "final"
  })
}

test "a roster's problems are each date's gaps, and then its drivers' faults" {
  with_server(() => {
    Garage { admin, sam, ann, bob, .. } = scenes.staffed_garage(drivers: 2)
    scenes.add_duty(sam, monday, "a", "06:00", "10:00")
    expect load_block(sam, monday, "extra", ["x depot 12:00 depot 13:00"]).status() == 200
    scenes.add_duty(sam, tuesday, "b", "06:00", "10:00")
    scenes.add_duty(sam, tuesday, "c", "12:00", "13:00")
    expect publish(sam, monday).status() == 200
    expect pick_duties(ann, monday, ["{monday}/a"]).status() == 200
    expect pass(bob).status() == 200
    scenes.set_rules(admin, law.Law { ..usual_law(), max_duty_minutes: 239 })
    scenes.set_active(admin, ann, false)

    listed = sam.get("/weeks/{monday}/problems")
    expect column(listed, "problems", "code")
      == "trips_not_covered no_driver no_driver duty_too_long not_an_active_driver"
    expect listed.text_at("problems.0.date") == monday
    expect [1, 2, 3, 4].map(at => listed.text_at("problems.{at}.duty")) == ["b", "c", "a", "a"]

    // This is about the driver, so it names no date or duty.
    rejected = assign_duty(sam, tuesday, "b", ann.id)
    expect rejected.status() == 422
    expect rejected.json_at("reasons")
      == `[{"code":"not_an_active_driver","message":"no active driver has that id"}]`
    expect candidates(sam, tuesday, "b") == ""
  })
}

test "a roster can't be finalized while a driver still has a turn to come" {
  with_server(() => {
    Garage { sam, ann, bob, .. } = small_garage()
    expect post(sam, "finalize").text_at("error") == "wrong_stage"
    expect publish(sam, monday).status() == 200
    expect pick_duties(ann, monday, ["{monday}/night", "{tuesday}/late"]).status() == 200
    expect pick_duties(bob, monday, ["{tuesday}/early"]).status() == 200
    for step in ["finalize", "reopen"] { expect post(sam, step).text_at("error") == "wrong_stage" }
  })
}

test "a final roster changes only after it's reopened, and is then checked again" {
  with_server(() => {
    Garage { sam, bob, .. } = fully_assigned()
    expect post(sam, "finalize").status() == 200
    (driver_path, moved) =
      ("/days/{tuesday}/duties/early/driver", ["early depot 07:00 depot 11:00"])
    expect sam.delete(driver_path).status() == 409
    expect load_block(sam, tuesday, "early", moved).status() == 409
    expect post(sam, "withdraw").status() == 409

    expect post(sam, "reopen").text_at("stage") == "assigning"
    expect sam.delete(driver_path).status() == 204
    expect sam.delete("/days/{tuesday}/duties/early").status() == 204
    expect load_block(sam, tuesday, "early", moved).status() == 200
    expect codes(post(sam, "finalize")) == "trips_not_covered"

    expect join_pieces(sam, tuesday, "early", ["early"]).status() == 200
    expect assign_duty(sam, tuesday, "early", bob.id).status() == 200
    expect post(sam, "finalize").status() == 200
    expect bob.client.get("/weeks/{monday}/my-duties").text_at("duties.0.starts") == "07:00"
  })
}

test "a roster is judged by the newest rules" {
  with_server(() => {
    Garage { admin, sam, .. } = fully_assigned()
    expect admin.put("/rules", json.encode(law.Law { ..usual_law(), min_rest_minutes: 661 }))
        .status()
      == 200
    expect codes(post(sam, "finalize")) == "too_little_rest too_little_rest"
    expect admin.put("/rules", json.encode(law.Law { ..usual_law(), max_duty_minutes: 239 }))
        .status()
      == 200
    expect codes(post(sam, "finalize")) == "duty_too_long duty_too_long duty_too_long"
  })
}

test "assigning and finalizing keep rest across a change of the clocks" {
  with_server(() => {
    move_clock(24h * -3_000)  // to 2018, since finalizing doesn't check a duty that's over
    scenes.Depot { admin, scheduler: sam } = scenes.open_depot()
    ann = scenes.hire(admin, "ann", 1, "2000-01-01")
    nights = samples.nights_of_clock_changes()
    night = nights[each(0..nights.size)]
    rules = law.Law { ..usual_law(), time_zone: night.zone }
    scenes.set_rules(admin, rules)
    (first_week, week) = scenes.publish_night(sam, night)
    for passed in Set.of([first_week, week]) { expect pass(ann, passed).status() == 200 }

    expect assign_duty(sam, night.evening, "evening", ann.id).status() == 200
    expect codes(assign_duty(sam, night.morning, "too-soon", ann.id)) == "too_little_rest"
    expect assign_duty(sam, night.morning, "rested", ann.id).status() == 200
    for kind in ["duties", "blocks"] {
      expect sam.delete("/days/{night.morning}/{kind}/too-soon").status() == 204
    }

    scenes.set_rules(admin, law.Law { ..rules, min_rest_minutes: 661 })
    expect codes(sam.post("/weeks/{week}/finalize", ""))
      == if first_week == week { "too_little_rest too_little_rest" } else { "too_little_rest" }
    scenes.set_rules(admin, rules)
    expect sam.post("/weeks/{week}/finalize", "").status() == 200
  })
}

test "a driver who has left covers only the duties that they've already worked" {
  with_server(() => {
    Garage { admin, sam, ann, cat, .. } = fully_assigned()
    move_clock(24h * 8)  // to nine on Tuesday morning
    scenes.set_active(admin, ann, false)
    rejected = post(sam, "finalize")
    expect codes(rejected) == "not_an_active_driver"
      and rejected.text_at("reasons.0.duty") == "late"

    expect sam.delete("/days/{tuesday}/duties/late/driver").status() == 204
    expect codes(assign_duty(sam, tuesday, "late", ann.id)) == "not_an_active_driver"
    expect assign_duty(sam, tuesday, "late", cat.id).status() == 200
    expect post(sam, "finalize").status() == 200
  })
}

test "when a driver is taken off as the roster is finalized, only one of the two happens" {
  with_server(() => {
    sam = fully_assigned().sam
    statuses = simulate(only: [], () => tasks.map_index(2, at => {
      if at == 0 {
        post(sam, "finalize").status()
      } else {
        sam.delete("/days/{tuesday}/duties/late/driver").status()
      }
    }))

    expect statuses == [200, 409] or statuses == [422, 204]
  })
}

test "withdrawing a week can't cost a driver the rest after a night that they've worked" {
  with_server(() => {
    Garage { sam, ann, .. } = fully_assigned()
    expect post(sam, "finalize").status() == 200
    move_clock(24h * 7 + 17h)  // to two on Tuesday morning, an hour after Ann's last arrival
    expect post(sam, "reopen").status() == 200

    rejected = post(sam, "withdraw")
    expect codes(rejected) == "duty_has_begun" and rejected.text_at("reasons.0.duty") == "night"
    expect publish(sam, monday).status() == 409
    expect pick_duties(ann, monday, ["{tuesday}/early"]).status() == 409
    expect sam.get("/days/{monday}/duties/night").text_at("driver.name") == "ann"
  })
}

test "a scheduler can record who really drove a night, and the rest is then theirs" {
  with_server(() => {
    Garage { sam, ann, cat, .. } = after_picking()
    move_clock(24h * 7 + 17h)  // to two on Tuesday morning
    expect sam.delete("/days/{monday}/duties/night/driver?absent=true").status() == 204
    expect assign_duty(sam, monday, "night", cat.id).status() == 200
    expect codes(assign_duty(sam, tuesday, "early", cat.id)) == "too_little_rest"
    expect assign_duty(sam, tuesday, "early", ann.id).status() == 200
  })
}
