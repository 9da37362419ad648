import tasks
import server/scenarios { Reply, TestClient, kill, move_clock, start, wait }
import ./bid_scenes { leave_bid, named }
import ./law
import ./replies { codes, conflict }
import ./samples
import ./scenes {
  Garage, add_duty, load_block, monday, pass, pick_duties, queue_text, set_clock, skip_turn,
  small_garage, tuesday, wednesday, week_path, with_server,
}

with scenarios

const night = "2027-03-08/night"
const early = "2027-03-09/early"
const late = "2027-03-09/late"

test "publishing shows the duties to drivers, and queues the active ones by seniority" {
  with_server(() => {
    Garage { admin, sam, ann, bob, .. } = small_garage()
    scenes.set_active(admin, bob, false)
    expect ann.client.get("/days/{tuesday}/duties").status() == 403
    expect ann.client.get("/days/{tuesday}/duties/late").status() == 403

    expect scenes.publish(sam, monday).text_at("turn.driver.name") == "ann"
    expect queue_text(ann.client) == "ann:waiting cat:waiting"
    expect ann.client.get("/days/{tuesday}/duties").int_at("duties.size") == 2
    expect scenes.publish(sam, monday).text_at("error") == "wrong_stage"
    expect scenes.publish(sam, tuesday).status() == 404
    expect scenes.publish(sam, "2027-03-15").text_at("error") == "no_duties"
  })
}

test "the schedule stands still during picking, from Monday to Sunday" {
  with_server(() => {
    sam = small_garage().sam
    expect scenes.publish(sam, monday).status() == 200
    expect sam.delete("/days/{tuesday}/duties/late").status() == 409
    extra = ["x depot 08:00 depot 09:00"]
    expect load_block(sam, "2027-03-14", "extra", extra).status() == 409
    expect load_block(sam, "2027-03-15", "extra", extra).status() == 200
  })
}

test "duties are checked again when they're published" {
  with_server(() => {
    Garage { admin, sam, .. } = small_garage()
    expect admin.put("/relief-points", `{"relief_points":{"pier":{}}}`).status() == 204
    rejected = scenes.publish(sam, monday)
    expect codes(rejected) == "not_a_relief_point not_a_relief_point not_a_relief_point"
    expect rejected.text_at("reasons.0.duty") == "night"
    expect sam.get(week_path).text_at("stage") == "draft"
  })
}

test "publishing needs an active driver, but names any forbidden duty first" {
  with_server(() => {
    Garage { admin, sam, ann, bob, .. } = scenes.staffed_garage(drivers: 2)
    add_duty(sam, monday, "a", "06:00", "10:00")
    for driver in [ann, bob] { scenes.set_active(admin, driver, false) }

    scenes.set_rules(admin, law.Law { ..samples.usual_law(), max_duty_minutes: 239 })
    expect codes(scenes.publish(sam, monday)) == "duty_too_long"
    scenes.set_rules(admin, samples.usual_law())
    expect conflict(scenes.publish(sam, monday)) == "no_drivers"
    expect sam.get(week_path).text_at("stage") == "draft" and queue_text(sam) == ""

    scenes.set_active(admin, bob, true)
    published = scenes.publish(sam, monday)
    expect published.status() == 200 and published.text_at("turn.driver.name") == "bob"
  })
}

test "a pick's form is checked first, then whose turn it is, and then its duties" {
  with_server(() => {
    Garage { sam, ann, bob, .. } = scenes.staffed_garage(drivers: 2)
    add_duty(sam, monday, "a", "06:00", "10:00")
    expect scenes.publish(sam, monday).status() == 200
    for driver in [ann, bob] {
      expect pick_duties(driver, monday, ["2027-03-08/a"; 8]).status() == 400
    }

    expect conflict(pick_duties(bob, monday, ["2027-03-15/a"])) == "not_your_turn"

    // A bid that names a missing duty gets the same reason as a pick.
    picked = pick_duties(ann, monday, ["{tuesday}/a"])
    for reply in [picked, leave_bid(ann, [named(tuesday, "a")], 1, 1)] {
      expect reply.status() == 422
      expect reply.json_at("reasons")
        == `[{"code":"unknown_duty","message":"there's no such duty","date":"2027-03-09","duty":"a"}]`
    }
  })
}

test "drivers pick one at a time, longest-serving first" {
  with_server(() => {
    Garage { admin, sam, ann, bob, cat, .. } = small_garage()
    expect pick_duties(ann, monday, [late]).text_at("error") == "wrong_stage"
    expect scenes.publish(sam, monday).status() == 200

    // The queue was fixed when the week was published.
    expect admin.put("/drivers/{cat.id}", `{"badge":2,"serving_since":"1990-01-01"}`).status()
      == 200
    expect pick_duties(cat, monday, [late]).text_at("error") == "not_your_turn"
    expect pick_duties(bob, monday, [late]).text_at("error") == "not_your_turn"
    expect sam.post("{week_path}/picks", `{"duties":[]}`).text_at("error") == "not_your_turn"

    expect pick_duties(ann, monday, [late]).text_at("turn.driver.name") == "bob"
    expect pick_duties(ann, monday, [night]).text_at("error") == "not_your_turn"
    expect codes(pick_duties(bob, monday, [late, "{monday}/dawn"])) == "duty_taken unknown_duty"
    expect pass(bob).text_at("turn.driver.name") == "cat"
    expect pick_duties(cat, monday, [early]).text_at("stage") == "assigning"

    expect queue_text(sam) == "ann:picked bob:picked cat:picked"
    expect cat.client.get("/days/{tuesday}/duties/late").text_at("driver.name") == "ann"
  })
}

test "a pick that cuts rest short takes nothing, and the driver keeps the turn" {
  with_server(() => {
    Garage { sam, ann, .. } = small_garage()
    expect scenes.publish(sam, monday).status() == 200
    expect codes(pick_duties(ann, monday, [night, early])) == "too_little_rest"
    expect codes(pick_duties(ann, monday, [early, night])) == "too_little_rest"
    expect codes(pick_duties(ann, monday, [late, late])) == "second_duty_in_day"
    expect sam.get("/days/{monday}/duties/night").json_at("driver") == "null"
    expect pick_duties(ann, monday, [night, late]).status() == 200
  })
}

test "a reason says whether two duties overlap, or how much rest is between them" {
  with_server(() => {
    Garage { sam, ann, .. } = scenes.staffed_garage(drivers: 2)
    add_duty(sam, monday, "n", "28:00", "32:00")
    add_duty(sam, tuesday, "e", "07:59", "09:00")
    add_duty(sam, tuesday, "f", "08:00", "09:00")
    expect scenes.publish(sam, monday).status() == 200
    (name, message) = each(
      ("e", "it overlaps duty n of 2027-03-08"),
      ("f", "there are 0 minutes between it and duty n of 2027-03-08, and the least rest is 660"),
    )
    rejected = pick_duties(ann, monday, ["{monday}/n", "{tuesday}/{name}"])
    expect codes(rejected) == "too_little_rest" and rejected.text_at("reasons.0.message") == message
  })
}

test "rest is kept from one week into the next, whichever is picked first" {
  with_server(() => {
    Garage { sam, ann, .. } = small_garage()
    (sunday, next_monday) = ("2027-03-14", "2027-03-15")
    add_duty(sam, sunday, "owl", "22:00", "26:00")
    add_duty(sam, next_monday, "lark", "12:59", "16:00")
    for week in [monday, next_monday] { expect scenes.publish(sam, week).status() == 200 }
    expect pick_duties(ann, monday, ["{next_monday}/lark"]).status() == 400

    picks = [(monday, "{sunday}/owl"), (next_monday, "{next_monday}/lark")]
    first = each(0, 1)
    expect pick_duties(ann, picks[first].0, [picks[first].1]).status() == 200
    expect codes(pick_duties(ann, picks[1 - first].0, [picks[1 - first].1])) == "too_little_rest"
  })
}

test "the longest rest after the latest duty reaches three days into another week" {
  with_server(() => {
    Garage { admin, sam, ann, .. } = small_garage()
    strictest = law.Law { ..samples.usual_law(), min_rest_minutes: 2_880 }
    expect admin.put("/rules", json.encode(strictest)).status() == 200
    (earlier_week, friday) = ("2027-03-01", "2027-03-05")
    add_duty(sam, friday, "last", "46:00", "47:59")
    for week in [earlier_week, monday] { expect scenes.publish(sam, week).status() == 200 }

    picks = [(earlier_week, "{friday}/last"), (monday, "{monday}/night")]
    first = each(0, 1)
    expect pick_duties(ann, picks[first].0, [picks[first].1]).status() == 200
    expect codes(pick_duties(ann, picks[1 - first].0, [picks[1 - first].1])) == "too_little_rest"
  })
}

test "a pick keeps rest across a change of the clocks, in the rules' time zone" {
  with_server(() => {
    set_clock("2018-01-01", "09:00")  // before any of these duties begins
    scenes.Depot { admin, scheduler: sam } = scenes.open_depot()
    ann = scenes.hire(admin, "ann", 1, "2000-01-01")
    changes = samples.nights_of_clock_changes()
    change = changes[each(0..changes.size)]
    scenes.set_rules(admin, law.Law { ..samples.usual_law(), time_zone: change.zone })
    (first_week, second_week) = scenes.publish_night(sam, change)

    evening = "{change.evening}/evening"
    (too_soon, rested) = ("{change.morning}/too-soon", "{change.morning}/rested")
    if first_week == second_week {
      expect codes(pick_duties(ann, first_week, [evening, too_soon])) == "too_little_rest"
      expect pick_duties(ann, first_week, [evening, rested]).status() == 200
    } else {
      expect pick_duties(ann, first_week, [evening]).status() == 200
      expect codes(pick_duties(ann, second_week, [too_soon])) == "too_little_rest"
      expect pick_duties(ann, second_week, [rested]).status() == 200
    }
  })
}

test "a duty that new rules forbid can't be picked" {
  with_server(() => {
    Garage { admin, sam, ann, .. } = small_garage()
    expect scenes.publish(sam, monday).status() == 200
    stricter = law.Law { ..samples.usual_law(), max_driving_without_break_minutes: 239 }
    expect admin.put("/rules", json.encode(stricter)).status() == 200
    expect codes(pick_duties(ann, monday, [late])) == "too_long_without_break"
  })
}

test "when everyone picks the same duty at once, only the senior driver gets it" {
  with_server(() => {
    Garage { sam, ann, bob, cat, .. } = small_garage()
    expect scenes.publish(sam, monday).status() == 200
    drivers = [cat, bob, ann, ann]
    statuses = simulate(only: [], () => {
      tasks.map_index(4, at => pick_duties(drivers[at], monday, [late]).status())
    })

    expect statuses.count(status => status == 200) == 1
    expect sam.get("/days/{tuesday}/duties/late").text_at("driver.name") == "ann"
    expect queue_text(sam) == "ann:picked bob:waiting cat:waiting"
  })
}

test "a driver can be skipped once their time is up, and the next gets a full turn" {
  with_server(() => {
    Garage { sam, ann, bob, .. } = small_garage()
    expect scenes.publish(sam, monday).status() == 200
    wait(59m)
    expect skip_turn(sam, ann).text_at("error") == "turn_not_over"
    wait(5h)
    expect skip_turn(bob.client, ann).status() == 403
    expect skip_turn(sam, ann).text_at("turn.driver.name") == "bob"

    expect skip_turn(sam, ann).text_at("error") == "not_their_turn"
    expect skip_turn(sam, bob).text_at("error") == "turn_not_over"
    expect pick_duties(ann, monday, [late]).text_at("error") == "not_your_turn"
    expect queue_text(sam) == "ann:missed bob:waiting cat:waiting"
  })
}

test "an outage costs nobody their turn" {
  with_server(() => {
    Garage { sam, ann, .. } = small_garage()
    expect scenes.publish(sam, monday).status() == 200
    kill()
    wait(48h)
    start([])
    expect pick_duties(ann, monday, [late]).text_at("turn.driver.name") == "bob"
  })
}

test "a driver who has left can be skipped at once" {
  with_server(() => {
    Garage { admin, sam, ann, .. } = small_garage()
    expect scenes.publish(sam, monday).status() == 200
    scenes.set_active(admin, ann, false)
    expect skip_turn(sam, ann).text_at("turn.driver.name") == "bob"
  })
}

test "withdrawing a week drops its picks and no others, and picking starts again from the top" {
  with_server(() => {
    Garage { sam, ann, .. } = small_garage()
    (sunday, next_monday) = ("2027-03-14", "2027-03-15")
    for date in [sunday, next_monday] { add_duty(sam, date, "noon", "12:00", "13:00") }
    for week in [monday, next_monday] { expect scenes.publish(sam, week).status() == 200 }
    expect pick_duties(ann, monday, [night, "{sunday}/noon"]).status() == 200
    expect pick_duties(ann, next_monday, ["{next_monday}/noon"]).status() == 200

    expect sam.post("{week_path}/withdraw", "").text_at("stage") == "draft"
    expect sam.post("{week_path}/withdraw", "").status() == 409
    expect queue_text(sam) == ""
    expect sam.get("/days/{next_monday}/duties/noon").text_at("driver.name") == "ann"

    expect sam.delete("/days/{tuesday}/duties/late").status() == 204
    expect scenes.publish(sam, monday).text_at("turn.driver.name") == "ann"
    expect pick_duties(ann, monday, [night, "{sunday}/noon"]).status() == 200
  })
}

test "a week can be withdrawn until a driver's first departure, by the local clocks" {
  with_server(() => {
    Garage { admin, sam, ann, .. } = small_garage()
    scenes.set_rules(admin, law.Law { ..samples.usual_law(), time_zone: "America/New_York" })
    expect scenes.publish(sam, monday).status() == 200
    expect pick_duties(ann, monday, [late]).status() == 200

    // Ann leaves at noon on Tuesday. The two duties before hers have no drivers.
    ahead_by = each(1m, 0m)
    move_clock(24h * 8 + 8h - ahead_by)
    expect sam.post("{week_path}/withdraw", "").status() == if ahead_by == 1m { 200 } else { 422 }
  })
}

const sunday_before = "2027-03-07"

test "picking can be closed from a day before the first trip, so that its bus gets a driver" {
  with_server(() => {
    Garage { sam, ann, bob, cat, .. } = scenes.busy_garage()
    set_clock(sunday_before, "04:00")
    expect pick_duties(ann, monday, [night]).status() == 200
    set_clock(sunday_before, "04:59")
    refused = scenes.close_picking(sam)
    expect refused.status() == 409 and refused.text_at("error") == "too_early"

    set_clock(sunday_before, "05:00")
    for driver in [bob, cat] { expect scenes.close_picking(driver.client).status() == 403 }
    closed = scenes.close_picking(sam)
    expect closed.status() == 200
    expect closed.text_at("stage") == "assigning" and closed.json_at("turn") == "null"
    expect queue_text(sam) == "ann:picked bob:missed cat:missed"
    expect sam.get("/days/{monday}/duties/night").text_at("driver.name") == "ann"

    for reply in [pass(bob), scenes.close_picking(sam)] {
      expect reply.status() == 409 and reply.text_at("error") == "wrong_stage"
    }

    expect scenes.assign_duty(sam, monday, "dawn", cat.id).status() == 200
  })
}

test "closing goes by the week's earliest departure in real time, picked or not" {
  with_server(() => {
    Garage { sam, ann, .. } = small_garage()
    (week, saturday, sunday) = ("2027-03-22", "2027-03-27", "2027-03-28")
    expect scenes.close_picking(sam, week).text_at("error") == "wrong_stage"

    // The clocks go forward that night, so "lark" leaves first, at 04:00 in UTC.
    add_duty(sam, saturday, "owl", "28:30", "30:00")
    add_duty(sam, sunday, "lark", "05:00", "06:00")
    expect scenes.publish(sam, week).status() == 200
    expect pick_duties(ann, week, ["{sunday}/lark"]).status() == 200
    set_clock(saturday, "03:59")
    expect scenes.close_picking(sam, week).text_at("error") == "too_early"
    set_clock(saturday, "04:00")
    expect scenes.close_picking(sam, week).status() == 200
  })
}

test "picking can be closed from a day before a trip that's in no duty, so that it's covered" {
  with_server(() => {
    Garage { sam, ann, bob, .. } = scenes.staffed_garage(drivers: 3)
    for date in [sunday_before, monday] {
      expect load_block(sam, date, "bus", ["stray depot 05:00 depot 06:00"]).status() == 200
    }

    add_duty(sam, wednesday, "noon", "12:00", "15:00")
    expect scenes.publish(sam, monday).status() == 200
    expect pick_duties(ann, monday, ["{wednesday}/noon"]).status() == 200
    set_clock(sunday_before, "04:59")
    refused = scenes.close_picking(sam)
    expect refused.status() == 409 and refused.text_at("error") == "too_early"

    set_clock(sunday_before, "05:00")
    expect scenes.close_picking(sam).status() == 200
    expect queue_text(sam) == "ann:picked bob:missed cat:missed"
    expect sam.get("/days/{wednesday}/duties/noon").text_at("driver.name") == "ann"
    expect scenes.join_pieces(sam, monday, "stray", ["stray"]).status() == 200
    expect scenes.assign_duty(sam, monday, "stray", bob.id).status() == 200
  })
}

test "closing a week leaves the next week's turns alone" {
  with_server(() => {
    sam = scenes.busy_garage().sam
    add_duty(sam, "2027-03-15", "noon", "12:00", "13:00")
    expect scenes.publish(sam, "2027-03-15").status() == 200
    set_clock(tuesday, "12:00")
    expect scenes.close_picking(sam).status() == 200
    expect queue_text(sam) == "ann:missed bob:missed cat:missed"
    expect sam.get("/weeks/2027-03-15/queue").body.count("waiting") == 3
  })
}

test "a pick that meets the closing is either kept or refused" {
  with_server(() => {
    Garage { sam, ann, .. } = scenes.busy_garage()
    set_clock(sunday_before, "05:00")
    statuses = simulate(only: [], () => tasks.map_index(2, at => {
      if at == 0 {
        scenes.close_picking(sam).status()
      } else {
        pick_duties(ann, monday, [night]).status()
      }
    }))

    has_picked = ann.client.get("{week_path}/my-duties").int_at("duties.size") == 1
    expect statuses == [200, if has_picked { 200 } else { 409 }]
    expect queue_text(sam)
      == "ann:{if has_picked { "picked" } else { "missed" }} bob:missed cat:missed"
  })
}

const dawn = "2027-03-08/dawn"
const exact = "2027-03-09/exact"

test "a duty that has begun can be assigned, but not picked" {
  with_server(() => {
    Garage { sam, ann, .. } = scenes.busy_garage()
    set_clock(monday, "05:00")
    rejected = pick_duties(ann, monday, [dawn, exact])
    expect codes(rejected) == "duty_has_begun" and rejected.text_at("reasons.0.duty") == "dawn"
    expect ann.client.get("{week_path}/my-duties").int_at("duties.size") == 0
    expect sam.get(week_path).text_at("turn.driver.name") == "ann"

    expect scenes.close_picking(sam).status() == 200
    expect scenes.assign_duty(sam, monday, "dawn", ann.id).status() == 200
  })
}

test "a duty can be picked until its first departure" {
  with_server(() => {
    ann = scenes.busy_garage().ann
    set_clock(monday, "04:59")
    expect pick_duties(ann, monday, [dawn, exact]).status() == 200
  })
}

test "each free duty that has begun is named once, beside a pick's other reasons" {
  with_server(() => {
    Garage { ann, bob, .. } = scenes.busy_garage()
    expect pick_duties(ann, monday, [dawn]).status() == 200
    set_clock(tuesday, "10:00")
    rejected = pick_duties(bob, monday, [dawn, night, "{tuesday}/ten", "{monday}/unknown"])
    expect codes(rejected)
      == "duty_taken too_little_rest unknown_duty duty_has_begun duty_has_begun"
    expect [3, 4].map(at => rejected.text_at("reasons.{at}.duty")) == ["night", "ten"]
    expect codes(pick_duties(bob, monday, [night, night])) == "second_duty_in_day duty_has_begun"
  })
}
