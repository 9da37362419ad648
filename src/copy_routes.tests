import tasks
import server/scenarios { Reply, TestClient, kill, start }
import ./law { Law }
import ./replies { codes, column, conflict, items }
import ./samples { usual_law, usual_network_json }
import ./scenes {
  Garage, candidates, join_pieces, load_block, monday, pass, pick_duties, publish, tuesday,
  wednesday, week_path, with_server,
}

with scenarios

const thursday = "2027-03-11"

// Monday has two blocks, each cut in two. "t4" is in no duty.
fn two_bus_garage() -> Garage {
  garage = scenes.staffed_garage(drivers: 2)
  sam = garage.sam
  evening = ["t1 depot 17:00 market 21:00", "t2 market 21:30 depot 25:10"]
  morning = ["t3 depot 06:00 market 08:00", "t4 market 08:10 depot 10:00"]
  expect load_block(sam, monday, "bus1", evening).status() == 200
  expect load_block(sam, monday, "bus2", morning).status() == 200
  expect join_pieces(sam, monday, "night", ["t1", "t2"]).status() == 200
  expect join_pieces(sam, monday, "early", ["t3"]).status() == 200
  garage
}

fn copy_monday(client: TestClient, to: Str) -> Reply { scenes.copy_day(client, monday, to) }

// How many blocks and duties were copied.
fn counts(reply: Reply) -> (Int, Int) {
  expect reply.status() == 200
  (reply.int_at("blocks"), reply.int_at("duties"))
}

// The names of a date's blocks, and then of its duties.
fn names_on(sam: TestClient, date: Str) -> Text {
  ["blocks", "duties"].map(list => column(sam.get("/days/{date}/{list}"), list, "name")).join("; ")
}

// All of a date's blocks and duties, but for the date.
fn schedule(sam: TestClient, date: Str) -> Text {
  sam.get("/days/{date}/blocks").body + sam.get("/days/{date}/duties").body.replace(date, "")
}

test "a copy has the same blocks, cuts and duties, and the same free pieces" {
  with_server(() => {
    sam = two_bus_garage().sam
    original = schedule(sam, monday)
    expect counts(copy_monday(sam, tuesday)) == (2, 2)
    expect schedule(sam, tuesday) == original and schedule(sam, monday) == original

    problems = sam.get("{week_path}/problems")
    uncovered = items(problems, "problems")
      .filter(line => problems.text_at("{line}.code") == "trips_not_covered")
      .map(line => problems.text_at("{line}.date") + problems.json_at("{line}.trips"))
    expect uncovered == [monday + `["t4"]`, tuesday + `["t4"]`]
  })
}

test "the two dates are separate afterward, and blocks without duties can be copied" {
  with_server(() => {
    sam = two_bus_garage().sam
    expect counts(copy_monday(sam, tuesday)) == (2, 2)
    for path in ["{tuesday}/duties/early", "{tuesday}/blocks/bus2", "{monday}/duties/night"] {
      expect sam.delete("/days/{path}").status() == 204
    }

    kill()
    start([])
    expect names_on(sam, monday) == "bus1 bus2; early" and names_on(sam, tuesday) == "bus1; night"

    expect sam.delete("/days/{monday}/duties/early").status() == 204
    expect counts(copy_monday(sam, "2027-03-07")) == (2, 0)
  })
}

test "a final week can be copied from but not to, and its drivers stay behind" {
  with_server(() => {
    Garage { sam, ann, bob, .. } = two_bus_garage()
    expect join_pieces(sam, monday, "early", ["t3", "t4"]).status() == 200
    expect publish(sam, monday).status() == 200
    expect pick_duties(ann, monday, ["{monday}/night"]).status() == 200
    expect pick_duties(bob, monday, ["{monday}/early"]).status() == 200
    expect sam.post("{week_path}/finalize", "").status() == 200
    roster = sam.get("{week_path}/roster").body

    expect conflict(copy_monday(sam, tuesday)) == "wrong_stage"
    next = "2027-03-15"
    expect counts(copy_monday(sam, next)) == (2, 2)
    copied = sam.get("/days/{next}/duties")
    for at in 0..2 { expect copied.json_at("duties.{at}.driver") == "null" }
    expect sam.get("/weeks/{next}").text_at("stage") == "draft"
    expect ann.client.get("/days/{next}/duties").status() == 403
    expect sam.get("{week_path}/roster").body == roster
  })
}

test "a copy waits until picking is over, and its duties are then leftovers" {
  with_server(() => {
    Garage { sam, ann, bob, .. } = two_bus_garage()
    expect publish(sam, monday).status() == 200
    expect conflict(copy_monday(sam, tuesday)) == "wrong_stage"
    expect counts(copy_monday(sam, "2027-03-15")) == (2, 2)
    expect pick_duties(ann, monday, ["{monday}/night"]).status() == 200
    expect pass(bob).status() == 200

    expect counts(copy_monday(sam, tuesday)) == (2, 2)
    expect sam.get(week_path).text_at("stage") == "assigning"
    hers = ann.client.get("{week_path}/my-duties")
    expect column(hers, "duties", "date") == monday and column(hers, "duties", "name") == "night"
    expect candidates(sam, tuesday, "early") == "bob"
  })
}

test "a copy's refusals come in order" {
  with_server(() => {
    Garage { admin, sam, ann, .. } = two_bus_garage()
    expect copy_monday(sam, monday).status() == 400
    for from in ["2027-02-30", "2000-12-31", "9001-01-01"] {
      expect scenes.copy_day(sam, from, tuesday).status() == 400
    }

    expect sam.post("/days/{tuesday}/copy", `{}`).status() == 400
    expect copy_monday(ann.client, tuesday).status() == 403
    expect counts(copy_monday(admin, tuesday)) == (2, 2)
    expect conflict(copy_monday(admin, tuesday)) == "day_not_empty"
    expect conflict(scenes.copy_day(sam, wednesday, tuesday)) == "day_not_empty"
    expect conflict(scenes.copy_day(sam, wednesday, thursday)) == "nothing_to_copy"

    expect publish(sam, monday).status() == 200
    expect copy_monday(sam, monday).status() == 400
    for to in [tuesday, thursday] {
      expect conflict(scenes.copy_day(sam, wednesday, to)) == "wrong_stage"
    }
  })
}

test "a copy keeps its timetable times on the night that the clocks go forward" {
  with_server(() => {
    sam = two_bus_garage().sam
    expect counts(copy_monday(sam, "2027-03-27")) == (2, 2)
    night = sam.get("/days/2027-03-27/duties/night")
    expect night.text_at("starts") == "17:00" and night.text_at("ends") == "25:10"
    expect night.int_at("driving_minutes") == 460
  })
}

test "a day can be copied between the first date and the last" {
  with_server(() => {
    sam = two_bus_garage().sam
    expect counts(copy_monday(sam, "2001-01-01")) == (2, 2)
    expect counts(scenes.copy_day(sam, "2001-01-01", "9000-12-31")) == (2, 2)
    expect schedule(sam, "9000-12-31") == schedule(sam, monday)
  })
}

test "a day with a duty that the rules now forbid isn't copied, even in part" {
  with_server(() => {
    Garage { admin, sam, .. } = two_bus_garage()
    scenes.set_rules(admin, Law { ..usual_law(), min_break_minutes: 31 })
    rejected = copy_monday(sam, tuesday)
    expect codes(rejected) == "too_long_without_break"
    expect rejected.text_at("reasons.0.date") == monday
    expect rejected.text_at("reasons.0.duty") == "night"
    expect names_on(sam, tuesday) == "; "

    // A 409 comes first.
    expect load_block(sam, thursday, "bus3", ["t5 depot 06:00 depot 07:00"]).status() == 200
    expect conflict(copy_monday(sam, thursday)) == "day_not_empty"

    scenes.set_rules(admin, usual_law())
    expect counts(copy_monday(sam, tuesday)) == (2, 2)
  })
}

test "a day isn't copied if there's no longer time to reach a duty's next bus" {
  with_server(() => {
    Garage { admin, sam, .. } = two_bus_garage()
    expect load_block(sam, monday, "bus3", ["t5 depot 08:20 depot 09:00"]).status() == 200
    expect join_pieces(sam, monday, "early", ["t3", "t5"]).status() == 200
    expect counts(copy_monday(sam, tuesday)) == (3, 2)

    expect admin.put("/relief-points", usual_network_json.replace("20", "21")).status() == 204
    expect codes(copy_monday(sam, thursday)) == "cannot_reach_bus"
  })
}

test "a day isn't copied if a block is cut at a relief point that has closed" {
  with_server(() => {
    Garage { admin, sam, .. } = two_bus_garage()
    expect admin.put("/relief-points", `{"relief_points":{"depot":{}}}`).status() == 204
    expect copy_monday(sam, tuesday).int_at("reasons.size") == 5  // two cuts and three pieces

    for name in ["early", "night"] {
      expect sam.delete("/days/{monday}/duties/{name}").status() == 204
    }

    rejected = copy_monday(sam, tuesday)
    expect codes(rejected) == "not_a_relief_point not_a_relief_point"
    expect rejected.text_at("reasons.1.date") == monday
    expect rejected.text_at("reasons.1.message")
      == "in block bus2, the cut after trip t3 is at market, which isn't a relief point"
    expect names_on(sam, tuesday) == "; "
  })
}

test "blocks can be copied before the administrator has supplied the rules" {
  with_server(() => {
    admin = scenes.log_in("admin")
    expect conflict(copy_monday(admin, tuesday)) == "nothing_to_copy"
    expect admin.put("/relief-points", usual_network_json).status() == 204
    expect load_block(admin, monday, "bus1", ["t1 depot 06:00 depot 07:00"]).status() == 200
    expect counts(copy_monday(admin, tuesday)) == (1, 0)
  })
}

test "of several requests for one empty date at once, a copy is never mixed with another" {
  with_server(() => {
    Garage { admin, sam, .. } = two_bus_garage()
    scenes.add_duty(sam, wednesday, "noon", "12:00", "13:00")
    originals = [monday, wednesday, monday]
    statuses = simulate(only: [], () => tasks.map_index(3, at => {
      scenes.copy_day(if at == 0 { admin } else { sam }, originals[at], tuesday).status()
    }))

    expect statuses.sorted() == [200, 409, 409]
    winner = statuses.find(200) else panic("one was accepted")
    expect schedule(sam, tuesday) == schedule(sam, originals[winner])
  })
}

test "a copy takes its day as it was at one moment, while that's being edited" {
  with_server(() => {
    sam = two_bus_garage().sam
    statuses = simulate(only: [], () => tasks.map_index(2, at => {
      if at == 0 { return copy_monday(sam, tuesday).status() }
      expect sam.delete("/days/{monday}/duties/early").status() == 204
      sam.delete("/days/{monday}/blocks/bus2").status()
    }))

    expect statuses == [200, 204] and names_on(sam, monday) == "bus1; night"
    expect names_on(sam, tuesday) is "bus1 bus2; early night" | "bus1 bus2; night" | "bus1; night"
  })
}

// This runs many times, with a crash, a power loss or a disk fault at each write in turn.
test "whatever fails, a copy brings the whole day or nothing" {
  with_server(() => {
    sam = two_bus_garage().sam
    original = schedule(sam, monday)
    keyed = sam.with_header("idempotency-key", "tuesday")
    reply = simulate(() => copy_monday(keyed, tuesday))

    expect schedule(sam, tuesday) == original
      or (names_on(sam, tuesday) == "; " and reply.end is not :status(200))

    expect counts(copy_monday(keyed, tuesday)) == (2, 2)
    expect schedule(sam, tuesday) == original and schedule(sam, monday) == original
  })
}
