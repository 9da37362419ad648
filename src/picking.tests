import server/scenarios { TestClient }
import ./scenes { Garage, codes, load_block, monday, small_garage, tuesday, with_server }

with scenarios

const week_path = "/weeks/2027-03-08"

// Such as "ann:picked bo:waiting".
fn queue_text(client: TestClient) -> Text {
  reply = client.get("{week_path}/queue")
  places = List.filled_by(reply.int_at("queue.size"), at => {
    reply.text_at("queue.{at}.driver.name") + ":" + reply.text_at("queue.{at}.outcome")
  })

  places.join(" ")
}

test "publishing shows the duties to drivers, and queues the active ones by seniority" {
  with_server(() => {
    Garage { admin, sam, ann, bo, .. } = small_garage()
    expect admin.put("/accounts/{bo.id}/active", `{"active":false}`).status() == 204
    expect ann.client.get("/days/{tuesday}/duties").status() == 403
    expect ann.client.get("/days/{tuesday}/duties/late").status() == 403

    expect scenes.publish(sam, monday).text_at("turn.driver.name") == "ann"
    expect queue_text(ann.client) == "ann:waiting cy:waiting"
    expect ann.client.get("/days/{tuesday}/duties").int_at("duties.size") == 2
    expect scenes.publish(sam, monday).text_at("error") == "wrong_stage"
    expect scenes.publish(sam, tuesday).status() == 404
    expect scenes.publish(sam, "2027-03-15").text_at("error") == "no_duties"
  })
}

test "the schedule stands still during picking, from Monday to Sunday" {
  with_server(() => {
    sam = small_garage().sam
    expect scenes.publish(sam, monday).status() == 200
    expect sam.delete("/days/{tuesday}/duties/late").status() == 409
    extra = ["x depot 08:00 depot 09:00"]
    expect load_block(sam, "2027-03-14", "extra", extra).status() == 409
    expect load_block(sam, "2027-03-15", "extra", extra).status() == 200
  })
}

test "duties are checked again when they're published" {
  with_server(() => {
    Garage { admin, sam, .. } = small_garage()
    expect admin.put("/relief-points", `{"relief_points":{"pier":{}}}`).status() == 204
    rejected = scenes.publish(sam, monday)
    expect codes(rejected) == "not_a_relief_point not_a_relief_point not_a_relief_point"
    expect rejected.text_at("reasons.0.duty") == "night"
    expect sam.get(week_path).text_at("stage") == "draft"
  })
}
