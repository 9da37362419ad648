import tasks
import server/scenarios { TestClient }
import ./scenes {
  Garage, assign_duty, codes, join_pieces, monday, pick_duties, publish, small_garage, tuesday,
  with_server,
}

with scenarios

// Ann picks Monday's "night", and the others pass, which leaves Tuesday's "early" and "late".
fn after_picking() -> Garage {
  garage = small_garage()
  expect publish(garage.sam, monday).status() == 200
  expect pick_duties(garage.ann, monday, ["{monday}/night"]).status() == 200
  for driver in [garage.bo, garage.cy] { expect pick_duties(driver, monday, []).status() == 200 }
  garage
}

fn candidates(scheduler: TestClient, name: Str) -> List<Text> {
  reply = scheduler.get("/days/{tuesday}/duties/{name}/candidates")
  List.filled_by(reply.int_at("drivers.size"), at => reply.text_at("drivers.{at}.name"))
}

test "a scheduler can't hand out a duty until every driver has had a turn" {
  with_server(() => {
    Garage { sam, ann, cy, .. } = small_garage()
    expect assign_duty(sam, tuesday, "late", cy.id).text_at("error") == "wrong_stage"
    expect cy.client.get("/weeks/{monday}/roster").status() == 403

    expect publish(sam, monday).status() == 200
    expect pick_duties(ann, monday, ["{monday}/night"]).status() == 200
    expect assign_duty(sam, tuesday, "late", cy.id).text_at("error") == "wrong_stage"
    expect sam.delete("/days/{monday}/duties/night/driver").text_at("error") == "wrong_stage"
  })
}

test "a leftover duty goes only to a driver who could have picked it" {
  with_server(() => {
    Garage { sam, ann, bo, cy, .. } = after_picking()
    expect candidates(sam, "early") == ["cy", "bo"]
    expect candidates(sam, "late") == ["cy", "bo", "ann"]
    expect codes(assign_duty(sam, tuesday, "early", ann.id)) == "too_little_rest"
    expect codes(assign_duty(sam, tuesday, "early", "nobody")) == "not_an_active_driver"
    expect assign_duty(sam, tuesday, "early", cy.id).text_at("source") == "assigned"
    expect codes(assign_duty(sam, tuesday, "early", bo.id)) == "duty_taken"
    expect codes(assign_duty(sam, tuesday, "late", cy.id)) == "second_duty_in_day"

    roster = bo.client.get("/weeks/{monday}/roster")
    expect roster.text_at("duties.0.driver.name") == "ann"
    expect roster.text_at("duties.1.driver.name") == "cy"
    expect roster.json_at("duties.2.driver") == "null"

    own = cy.client.get("/weeks/{monday}/my-duties")
    expect own.int_at("duties.size") == 1 and own.text_at("duties.0.name") == "early"
  })
}

test "a duty can't change until its driver is taken off" {
  with_server(() => {
    sam = after_picking().sam
    expect sam.delete("/days/{monday}/duties/night").text_at("error") == "has_driver"
    expect join_pieces(sam, monday, "night", ["night"]).text_at("error") == "has_driver"
    expect sam.delete("/days/{monday}/duties/night/driver").status() == 204
    expect sam.delete("/days/{monday}/duties/night").status() == 204
  })
}

test "two duties that clash can't both be given to a driver at the same moment" {
  with_server(() => {
    Garage { sam, bo, .. } = after_picking()
    expect sam.delete("/days/{monday}/duties/night/driver").status() == 204
    duties = [(monday, "night"), (tuesday, "early")]
    statuses = simulate(only: [], () => {
      tasks.map_index(2, at => assign_duty(sam, duties[at].0, duties[at].1, bo.id).status())
    })

    expect statuses.has(200) and statuses.has(422)
  })
}
