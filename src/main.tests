// Tests of the server as a whole.
import json
import tasks
import server/access_test { Customer }
import server/request_search
import server/scenarios { Reply, TestClient, anonymous }
import server/two_worlds
import ./bid_scenes { any_on, between, bid_json, leave_bid, named }
import ./samples { usual_law, usual_network_json }
import ./scenes {
  Garage, Person, add_duty, assign_duty, close_picking, log_in, monday, pass, pick_duties, publish,
  small_garage, tuesday, with_server,
}

with scenarios

test "a token works from logging in to logging out" {
  with_server(() => {
    expect anonymous().post("/login", `{"name":"admin","password":"a guess"}`).status() == 401
    admin = log_in("admin")
    expect admin.post("/logout", "").status() == 204
    expect admin.get("/rules").status() == 401
  })
}

// This runs many times, with a crash, a power loss or a disk fault at each write in turn.
test "whatever fails, a pick and the end of its turn are saved together, and only once" {
  with_server(() => {
    Garage { sam, ann, .. } = small_garage()
    expect publish(sam, monday).status() == 200
    keyed = Person { ..ann, client: ann.client.with_header("idempotency-key", "my-week") }
    wanted = ["{monday}/night", "{tuesday}/late"]
    choices = wanted.map(each => each[..])
    reply = simulate(() => pick_duties(keyed, monday, choices))

    taken = ann.client.get("/weeks/{monday}/my-duties").int_at("duties.size")
    turn = sam.get("/weeks/{monday}").text_at("turn.driver.name")
    expect (taken == 2 and turn == "bob")
      or (taken == 0 and turn == "ann" and reply.end is not :status(200))

    expect pick_duties(keyed, monday, choices).text_at("turn.driver.name") == "bob"
    expect ann.client.get("/weeks/{monday}/my-duties").int_at("duties.size") == 2
  })
}

test "a driver learns nothing of a draft's duties, even from a refusal" {
  set_time_limit(120s)
  two_worlds.run(with_server, worlds => {
    Garage { sam, ann, .. } = small_garage()
    expect publish(sam, monday).status() == 200
    draft = "2027-03-15"
    _ = worlds.secretly(owner: sam, outsiders: [ann.client, anonymous()], () => {
      expect scenes.load_block(sam, draft, "bus", ["x depot 08:00 depot 09:00"]).status() == 200
      scenes.join_pieces(sam, draft, "surprise", ["x"])
    })

    // It's Ann's turn in the week before.
    for week in [monday, draft] {
      _ = pick_duties(ann, week, ["{draft}/surprise"])
      _ = ann.client.put("/weeks/{week}/bid", bid_json([named(draft, "surprise")], 1, 1))
      _ = ann.client.delete("/weeks/{week}/bid")
    }

    herself = json.object().put("driver", ann.id).finish()
    _ = ann.client.post("/weeks/{draft}/skip", herself)
    for step in ["close-picking", "finalize", "reopen"] {
      _ = ann.client.post("/weeks/{draft}/{step}", "")
    }

    _ = ann.client.put("/days/{draft}/duties/surprise/driver", herself)
    _ = ann.client.delete("/days/{draft}/duties/surprise/driver")
    _ = ann.client.put("/days/{draft}/blocks/bus/cuts", `{"cut_after":[]}`)
    _ = ann.client.delete("/days/{draft}/blocks/bus")
    _ = scenes.copy_day(ann.client, draft, "2027-03-16")

    worlds.also_get(["", "/queue", "/roster", "/my-duties"].map(page => "/weeks/{draft}{page}"))
    worlds.also_get(["/days/{draft}/duties", "/days/{draft}/duties/surprise"])
  })
}

test "no other account learns anything of a driver's choices, whatever its role" {
  set_time_limit(5m)
  two_worlds.run(with_server, worlds => {
    Garage { admin, sam, ann, cat, .. } = small_garage()
    expect publish(sam, monday).status() == 200
    _ = worlds.secretly_either(
      owner: cat.client,
      outsiders: [ann.client, sam, admin],
      () => leave_bid(cat, [named(monday, "night")], 2, 2),
      () => leave_bid(cat, [between(tuesday, "08:00", "12:00"), any_on(tuesday)], 3, 4),
    )

    her_id = json.object().put("driver", cat.id).finish()
    for outsider in [ann.client, sam, admin] {
      _ = outsider.delete("/weeks/{monday}/bid")
      _ = outsider.post("/weeks/{monday}/skip", her_id)
      for step in ["close-picking", "finalize", "reopen"] {
        _ = outsider.post("/weeks/{monday}/{step}", "")
      }

      _ = outsider.put("/days/{monday}/duties/night/driver", her_id)
      _ = outsider.delete("/days/{monday}/duties/night/driver")
      _ = outsider.put("/days/{monday}/blocks/night/cuts", `{"cut_after":[]}`)
      _ = scenes.copy_day(outsider, monday, "2027-03-15")
    }

    worlds.also_get(["", "/queue", "/roster", "/bid"].map(page => "/weeks/{monday}{page}"))
  })
}

fn with_staff(scene: fn()) {
  with_server(() => {
    _ = scenes.staffed_garage(drivers: 3)
    scene()
  })
}

// Takes a past week through a record of this driver and back, and leaves it ready to be closed.
fn leave_record_and_undo(sam: TestClient, week: Str, driver_id: Str) {
  add_duty(sam, week, "early", "06:00", "10:00")
  _ = publish(sam, week)
  _ = close_picking(sam, week)
  for query in ["", "?absent=true"] {
    _ = assign_duty(sam, week, "early", driver_id)
    expect sam.delete("/days/{week}/duties/early/driver{query}").status() == 204
  }

  _ = sam.post("/weeks/{week}/withdraw", "")
  expect publish(sam, week).status() == 200
}

// Takes one week to a final roster and back, and leaves the next and a past one in the middle of
// picking. Everyone works for one operator, so a second "customer" just has other weeks.
fn set_up(name: Str) -> Customer {
  is_first = name == access_test.names[0]
  (first, second) = if is_first { (monday, "2027-03-15") } else { ("2027-04-05", "2027-04-12") }
  (admin, sam) = (log_in("admin"), log_in("sam"))
  _ = admin.put("/rules", json.encode(usual_law()))
  _ = admin.put("/relief-points", usual_network_json)
  drivers = sam.get("/drivers")
  ann = Person { id: drivers.text_at("drivers.0.id"), client: log_in("ann") }
  driver = Person { id: drivers.text_at("drivers.1.id"), client: log_in("bob") }
  leaver = drivers.text_at("drivers.2.id")
  _ = admin.put("/accounts/{leaver}/password", `{"password":"cat password"}`)
  _ = admin.put("/accounts/{leaver}/active", `{"active":true}`)
  for week in [first, second] {
    add_duty(sam, week, "early", "06:00", "10:00")
    trips = ["a depot 20:00 market 21:00", "b market 21:00 pier 22:00", "c pier 23:00 depot 24:30"]
    _ = scenes.load_block(sam, week, "late", trips)
    _ = sam.put("/days/{week}/blocks/late/cuts", `{"cut_after":["a","b"]}`)
    _ = scenes.join_pieces(sam, week, "late", ["a", "b"])
    _ = publish(sam, week)
    _ = pick_duties(ann, week, ["{week}/early"])
  }

  // Ann has "early", so this can't be filled.
  bid = bid_json([named(second, "early"), between(second, "20:00", "22:00")], 2, 2)
  _ = driver.client.put("/weeks/{second}/bid", bid)
  _ = driver.client.delete("/weeks/{second}/bid")
  _ = driver.client.put("/weeks/{second}/bid", bid)

  _ = scenes.copy_day(sam, first, if is_first { "2027-03-22" } else { "2027-04-19" })
  _ = pass(driver, first)
  _ = admin.put("/accounts/{leaver}/active", `{"active":false}`)
  _ = sam.post("/weeks/{first}/skip", json.object().put("driver", leaver).finish())
  _ = sam.delete("/days/{first}/duties/early/driver")
  _ = sam.delete("/days/{first}/duties/late")
  _ = sam.delete("/days/{first}/blocks/late")
  _ = assign_duty(sam, first, "early", driver.id)
  _ = sam.post("/weeks/{first}/finalize", "")
  _ = sam.post("/weeks/{first}/reopen", "")
  leave_record_and_undo(sam, if is_first { "2027-02-15" } else { "2027-02-22" }, driver.id)

  // Without an example of each of these, the search takes ten times as long.
  expect driver.client.get("/weeks/{second}/bid").status() == 200
  same_again = `{"old_password":"ann password","password":"ann password"}`
  expect ann.client.post("/password", same_again).status() == 200

  own_account = "/login /logout /password /healthz"
  Customer {
    people: [admin, sam, driver.client],
    refused: [
      (sam, "POST PUT DELETE /* except {own_account} /days/* /weeks/*"),
      (sam, "GET /accounts"),
      (
        driver.client,
        "POST PUT DELETE /* except {own_account} /weeks/:week/picks /weeks/:week/bid",
      ),
      (
        driver.client,
        "GET /accounts /drivers /days/:date/blocks/* /days/:date/duties/:name/candidates /weeks/:week/problems",
      ),
    ],
  }
}

// This finds every route by itself, including any that's added later.
test "each route refuses strangers, and the roles that it isn't for" {
  set_time_limit(5m)
  access_test.run(with_staff, set_up, [:shared("/*")])
}

// This fails if a generated request breaks one of `State.rules`, causes a panic or gets a 500.
test "no sequence of requests breaks a rule" (seed: request_search.Seed) {
  set_time_limit(5m)
  request_search.run(with_staff, seed, set_up)
}
