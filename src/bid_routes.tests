import server/scenarios
import ./bid_scenes {
  any_on, between, bid_json, bid_of, bid_path, leave_bid, named, open_bidding, summary,
}
import ./replies { codes, conflict }
import ./scenes { Garage, monday, pass, queue_text, tuesday, week_path, with_server }

with scenarios

test "a bid is shown as it was sent, and the next one replaces it" {
  with_server(() => {
    Garage { ann, bob, .. } = open_bidding()
    expect summary(leave_bid(bob, List.filled(30, any_on("2027-03-14")), 7, 7)) == "waiting"

    choices = [named(monday, "night"), between(tuesday, "00:00", "47:59"), any_on(monday)]
    shown = bid_json(choices, 1, 2).trim_suffix("}") + `,"status":"waiting","found":[]}`
    expect leave_bid(bob, choices, 1, 2).body == shown
    expect bob.client.get(bid_path).body == shown
    expect queue_text(ann.client, "has_bid") == "ann:false bob:true cat:false dan:false"
  })
}

test "a bid that's refused leaves the one before it" {
  with_server(() => {
    bob = open_bidding().bob
    first = leave_bid(bob, [any_on(monday)], 1, 1)
    expect leave_bid(bob, List.filled(31, any_on(monday)), 1, 1).status() == 400
    for (least, most) in [(3, 2), (0, 8), (-1, 1)] {
      expect leave_bid(bob, [any_on(monday)], least, most).status() == 400
    }

    bad_choices: List<Text> = [
      any_on("2027-03-15"),
      any_on("2027-03-07"),
      between(monday, "05:00", "48:00"),
      named(monday, ""),
      `{"name":"dawn"}`,
      `{"date":"2027-03-08","starts":"05:00"}`,
    ]
    for choice in bad_choices { expect leave_bid(bob, [choice], 1, 1).status() == 400 }
    expect bob.client.put(bid_path, `{"choices":[]}`).status() == 400

    rejected = leave_bid(bob, [named(monday, "dawn"), named(tuesday, "dawn")], 1, 1)
    expect codes(rejected) == "unknown_duty" and rejected.text_at("reasons.0.date") == tuesday
    expect summary(first) == "waiting" and bob.client.get(bid_path).body == first.body
  })
}

test "leaving or deleting a bid needs a turn that isn't over, in a week that's being picked" {
  with_server(() => {
    Garage { admin, sam, ann, bob, .. } = open_bidding()
    (draft, body) = ("/weeks/2027-03-15/bid", bid_json([], 0, 0))
    expect conflict(bob.client.put(draft, body)) == "wrong_stage"
    expect conflict(bob.client.delete(draft)) == "wrong_stage"
    expect bob.client.get(draft).status() == 404

    expect pass(ann).status() == 200
    newcomer = scenes.hire(admin, "eve", 5, "1990-01-01")
    for client in [ann.client, sam, admin, newcomer.client] {
      expect conflict(client.put(bid_path, body)) == "no_turn_left"
      expect conflict(client.delete(bid_path)) == "no_turn_left"
    }
  })
}

test "a bid is its driver's alone, until she deletes it or its week is withdrawn" {
  with_server(() => {
    Garage { admin, sam, ann, bob, cat, .. } = open_bidding()
    for driver in [bob, cat] {
      expect leave_bid(driver, [any_on(monday)], 1, 1).status() == 200
    }

    for client in [ann.client, admin] { expect client.get(bid_path).status() == 404 }
    for status in [204, 404] { expect bob.client.delete(bid_path).status() == status }
    expect pass(ann).text_at("turn.driver.name") == "bob"
    expect bid_of(cat) == "waiting"

    next_week = "2027-03-15"
    scenes.add_duty(sam, next_week, "noon", "12:00", "13:00")
    expect scenes.publish(sam, next_week).status() == 200
    expect cat.client.put("/weeks/{next_week}/bid", bid_json([], 0, 0)).status() == 200

    expect sam.post("{week_path}/withdraw", "").status() == 200
    expect scenes.publish(sam, monday).status() == 200
    expect cat.client.get(bid_path).status() == 404
    expect queue_text(sam, "has_bid") == "ann:false bob:false cat:false dan:false"
    expect summary(cat.client.get("/weeks/{next_week}/bid")) == "waiting"
  })
}

test "a bid outlasts a reset of its driver's password, and is then run" {
  with_server(() => {
    Garage { admin, sam, ann, bob, .. } = open_bidding()
    left = leave_bid(bob, [named(monday, "night")], 1, 1)
    expect admin.put("/accounts/{bob.id}/password", `{"password":"a new password"}`).status() == 204

    signed_in = scenarios.anonymous().post("/login", `{"name":"bob","password":"a new password"}`)
    again = scenarios.as_user("bob").with_login(signed_in)
    expect summary(left) == "waiting" and again.get(bid_path).body == left.body

    expect pass(ann).status() == 200
    expect sam.get("/days/{monday}/duties/night").text_at("driver.name") == "bob"
  })
}

test "a bid that writes 02:00 for 26:00 is refused, and the one before it is run" {
  with_server(() => {
    Garage { sam, ann, bob, .. } = open_bidding()
    expect leave_bid(bob, [`{"date":"2027-03-08","ends_by":"02:00"}`], 0, 5).status() == 200
    for ends_by in ["18:00", "26:00"] {
      expect leave_bid(bob, [between(monday, "18:00", ends_by)], 0, 5).status() == 200
    }

    for ends_by in ["17:59", "02:00"] {
      refused = leave_bid(bob, [between(monday, "18:00", ends_by)], 0, 5)
      expect refused.status() == 400 and refused.text_at("message").contains("26:00")
      expect bob.client.get(bid_path).text_at("choices.0.ends_by") == "26:00"
    }

    expect pass(ann).status() == 200
    expect sam.get("/days/{monday}/duties/night").text_at("driver.name") == "bob"

    // It's a fault of form, so it comes before her having no turn left.
    expect leave_bid(ann, [between(monday, "18:00", "02:00")], 0, 5).status() == 400
  })
}
