import sim
import tasks
import server/scenarios { Reply, TestClient, kill, start }
import ./bid_scenes { any_on, between, bid_of, bid_path, leave_bid, named, open_bidding, summary }
import ./law { Law }
import ./replies { conflict, items }
import ./samples { usual_law }
import ./scenes {
  Garage, close_picking, monday, pass, pick_duties, queue_text, set_clock, skip_turn, tuesday,
  wednesday, week_path, with_server,
}

with scenarios

const published_on = "2027-03-01"

// The duties that have drivers, such as "dawn:ann night:bob".
fn roster(client: TestClient) -> Text {
  reply = client.get("{week_path}/roster")
  items(reply, "duties")
    .filter(line => reply.json_at("{line}.driver") != "null")
    .map(line => reply.text_at("{line}.name") + ":" + reply.text_at("{line}.driver.name"))
    .join(" ")
}

fn whose_turn(client: TestClient) -> Text { client.get(week_path).text_at("turn.driver.name") }

test "a pick runs the bids behind it by seniority, whichever was left first" {
  with_server(() => {
    Garage { sam, ann, bob, cat, dan, .. } = open_bidding()
    expect summary(leave_bid(cat, [named(monday, "night"), any_on(monday)], 1, 1)) == "waiting"
    choices = [named(monday, "dawn"), named(monday, "night"), any_on(tuesday), any_on(wednesday)]
    expect summary(leave_bid(bob, choices, 2, 2)) == "waiting"
    expect roster(sam) == ""
    expect queue_text(sam, "has_bid") == "ann:false bob:true cat:true dan:false"

    kill()
    start([])
    expect pick_duties(ann, monday, ["{monday}/dawn"]).text_at("turn.driver.name") == "dan"
    expect bid_of(bob) == "filled night noon" and bid_of(cat) == "filled a"
    expect roster(sam) == "a:cat dawn:ann night:bob noon:bob"
    for duty in ["{monday}/duties/a", "{monday}/duties/night", "{tuesday}/duties/noon"] {
      expect sam.get("/days/{duty}").text_at("source") == "picked"
    }

    expect queue_text(sam) == "ann:picked bob:picked cat:picked dan:waiting"
    expect conflict(leave_bid(bob, choices, 0, 7)) == "no_turn_left"
    expect conflict(bob.client.delete(bid_path)) == "no_turn_left"

    expect pass(dan).text_at("stage") == "assigning"
    expect cat.client.get(bid_path).json_at("found") == `[{"date":"2027-03-08","name":"a"}]`
    expect queue_text(sam, "has_bid") == "ann:false bob:true cat:true dan:false"
  })
}

test "a bid in her own turn is run at once, within the weekly driving limit" {
  with_server(() => {
    Garage { admin, ann, .. } = open_bidding()
    (limit, expected) = each((719, "filled near a"), (720, "filled near a day"))
    scenes.set_rules(admin, Law { ..usual_law(), max_weekly_driving_minutes: limit })
    choices = [
      any_on(tuesday),
      named(monday, "night"),
      between(monday, "05:01", "09:59"),
      between(monday, "06:00", "10:00"),
      named(monday, "b"),
      any_on(wednesday),
    ]
    expect summary(leave_bid(ann, choices, 1, 7)) == expected
    expect whose_turn(admin) == "bob"
  })
}

// Bob's bid falls short when Ann passes at 10:00, and it's now 10:30. Cat wants "night" too.
fn bob_falls_short() -> (Garage, List<Text>) {
  garage = open_bidding()
  choices: List<Text> = [named(monday, "night"), named(tuesday, "near"), named(monday, "dawn")]
  expect leave_bid(garage.bob, choices, 2, 2).status() == 200
  expect leave_bid(garage.cat, [named(monday, "night")], 1, 1).status() == 200
  set_clock(published_on, "10:00")
  expect pass(garage.ann).text_at("turn.driver.name") == "bob"
  set_clock(published_on, "10:30")
  (garage, choices)
}

test "a short bid gives nothing, and its driver keeps her turn, with no more time" {
  sim.set_max_delay(0ms)  // so that Ann passes at 10:00 to the millisecond
  with_server(() => {
    (Garage { sam, bob, cat, .. }, choices) = bob_falls_short()
    expect bid_of(bob) == "short night" and bid_of(cat) == "waiting" and roster(sam) == ""
    expect summary(leave_bid(bob, choices, 2, 2)) == "short night"
    set_clock(published_on, "10:59")
    expect conflict(skip_turn(sam, bob)) == "turn_not_over"
    set_clock(published_on, "11:00")
    expect skip_turn(sam, bob).text_at("turn.driver.name") == "dan"
    expect roster(sam) == "night:cat" and bid_of(bob) == "short night"
  })
}

test "after a short bid she may bid again, even once her time is up" {
  with_server(() => {
    (Garage { sam, bob, cat, .. }, choices) = bob_falls_short()
    set_clock(published_on, each("10:30", "12:00"))
    expect summary(leave_bid(bob, choices, 1, 2)) == "filled night"
    expect roster(sam) == "night:bob" and whose_turn(sam) == "cat" and bid_of(cat) == "short"
  })
}

test "after a short bid she may pick, whether or not she deletes it" {
  with_server(() => {
    (Garage { sam, bob, dan, .. }, _) = bob_falls_short()
    if each(true, false) { expect bob.client.delete(bid_path).status() == 204 }
    expect pick_duties(bob, monday, ["{monday}/b"]).status() == 200
    expect pass(dan).text_at("stage") == "assigning" and roster(sam) == "b:bob night:cat"
  })
}

test "a bid is judged as things stand when it's run" {
  with_server(() => {
    Garage { admin, sam, ann, bob, cat, dan } = open_bidding()
    expect leave_bid(bob, [any_on(monday)], 1, 1).status() == 200
    scenes.add_duty(sam, "2027-03-07", "sunday", "15:01", "19:01")
    expect scenes.publish(sam, "2027-03-01").status() == 200
    for driver in [ann, bob, cat, dan] { expect pass(driver, "2027-03-01").status() == 200 }

    expect scenes.assign_duty(sam, "2027-03-07", "sunday", bob.id).status() == 200
    for driver in [cat, dan] { expect leave_bid(driver, [], 0, 0).status() == 200 }
    scenes.set_active(admin, cat, false)

    expect pass(ann).text_at("turn.driver.name") == "cat" and roster(sam) == "night:bob"
    expect skip_turn(sam, cat).text_at("stage") == "assigning" and bid_of(dan) == "filled"
    scenes.set_active(admin, cat, true)
    expect summary(scenes.log_in("cat").get(bid_path)) == "short"
  })
}

test "a withdrawal drops a filled bid, so that she can bid afresh" {
  with_server(() => {
    Garage { sam, ann, bob, .. } = open_bidding()
    for name in ["a", "b"] {
      expect summary(leave_bid(bob, [named(monday, name)], 1, 1)) == "waiting"
      expect pass(ann).status() == 200 and roster(sam) == "{name}:bob"
      expect sam.post("{week_path}/withdraw", "").status() == 200
      expect scenes.publish(sam, monday).status() == 200
    }
  })
}

test "when everyone bids at once, they still get their duties by seniority" {
  with_server(() => {
    Garage { sam, ann, bob, cat, dan, .. } = open_bidding()
    drivers = [dan, cat, bob, ann]
    statuses = simulate(only: [], () => {
      tasks.map_index(4, at => leave_bid(drivers[at], [any_on(monday)], 1, 1).status())
    })

    expect statuses == [200, 200, 200, 200]
    expect roster(sam) == "a:bob b:cat dawn:ann night:dan"
  })
}

test "a bid that's deleted as its turn begins is either run or gone" {
  with_server(() => {
    Garage { sam, ann, bob, .. } = open_bidding()
    expect leave_bid(bob, [any_on(monday)], 1, 1).status() == 200
    statuses = simulate(only: [], () => tasks.map_index(2, at => {
      if at == 0 { pass(ann).status() } else { bob.client.delete(bid_path).status() }
    }))

    outcome = "{statuses[0]} {statuses[1]} {whose_turn(sam)} [{roster(sam)}]"
    expect outcome == "200 204 bob []" or outcome == "200 409 cat [dawn:bob]"
  })
}

test "whatever fails, a pick and the bids that it sets off are saved together" {
  with_server(() => {
    Garage { sam, ann, bob, cat, .. } = open_bidding()
    for driver in [bob, cat] {
      expect leave_bid(driver, [any_on(monday)], 1, 1).status() == 200
    }

    reply = simulate(() => pick_duties(ann, monday, ["{monday}/dawn"]))

    saved = "{whose_turn(sam)}, {bid_of(bob)}, {bid_of(cat)} [{roster(sam)}]"
    expect saved == "dan, filled a, filled b [a:bob b:cat dawn:ann]"
      or (saved == "ann, waiting, waiting []" and reply.end is not :status(200))
  })
}

test "closing first runs every waiting bid, in the queue's order" {
  with_server(() => {
    Garage { sam, bob, cat, dan, .. } = open_bidding()
    for driver in [dan, bob] {
      expect leave_bid(driver, [any_on(monday)], 1, 1).status() == 200
    }

    expect leave_bid(cat, [named(monday, "dawn")], 1, 1).status() == 200
    expect conflict(close_picking(sam)) == "too_early" and bid_of(bob) == "waiting"

    set_clock(monday, "05:00")
    expect close_picking(sam).text_at("stage") == "assigning"
    expect queue_text(sam) == "ann:missed bob:picked cat:missed dan:picked"
    expect roster(sam) == "a:bob b:dan" and bid_of(cat) == "short"
  })
}

test "closing doesn't run a short bid again, even if it could now be filled" {
  with_server(() => {
    (Garage { admin, sam, bob, .. }, _) = bob_falls_short()
    scenes.set_rules(admin, Law { ..usual_law(), min_rest_minutes: 600 })
    set_clock(monday, "04:00")
    expect close_picking(sam).status() == 200
    expect queue_text(sam) == "ann:picked bob:missed cat:picked dan:missed"
    expect roster(sam) == "night:cat" and bid_of(bob) == "short night"
  })
}
