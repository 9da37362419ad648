import server/scenarios { TestClient, anonymous }
import ./scenes { appoint, hire, with_server }

with scenarios

fn names_by_seniority(client: TestClient) -> List<Text> {
  reply = client.get("/drivers")
  List.filled_by(reply.int_at("drivers.size"), at => reply.text_at("drivers.{at}.name"))
}

test "drivers are listed longest-serving first, and a tie goes to the lower badge" {
  with_server(() => {
    admin = scenes.log_in("admin")
    sam = appoint(admin, "sam").client
    cy = hire(admin, "cy", 1, "2020-01-01")
    _ = hire(admin, "bo", 30, "2010-05-01")
    _ = hire(admin, "ann", 4, "2010-05-01")
    expect names_by_seniority(sam) == ["ann", "bo", "cy"]

    earlier = `{"badge":1,"serving_since":"1999-12-31"}`
    expect cy.client.put("/drivers/{cy.id}", earlier).status() == 403
    expect sam.put("/drivers/{cy.id}", earlier).status() == 403
    expect admin.put("/drivers/{cy.id}", earlier).status() == 200
    expect names_by_seniority(sam) == ["cy", "ann", "bo"]
  })
}

test "a badge or a name is used only once, and a refused driver gets no account" {
  with_server(() => {
    admin = scenes.log_in("admin")
    _ = hire(admin, "ann", 4, "2010-05-01")
    bo = `{"name":"bo","password":"bo password","badge":4,"serving_since":"2011-01-01"}`
    expect admin.post("/drivers", bo).text_at("error") == "badge_taken"
    expect admin.post("/schedulers", `{"name":"Ann","password":"a long one"}`).status() == 409
    expect admin.get("/accounts").int_at("accounts.size") == 2
  })
}

test "someone who is made inactive is shut out until they're active again" {
  with_server(() => {
    admin = scenes.log_in("admin")
    ann = hire(admin, "ann", 4, "2010-05-01")
    expect admin.put("/accounts/{ann.id}/active", `{"active":false}`).status() == 204
    expect ann.client.get("/rules").status() == 401
    expect anonymous().post("/login", `{"name":"ann","password":"ann password"}`).status() == 403
    expect admin.get("/drivers").json_at("drivers.0.active") == "false"

    expect admin.put("/accounts/{ann.id}/active", `{"active":true}`).status() == 204
    expect scenes.log_in("ann").get("/rules").status() == 404
    expect admin.get("/drivers").json_at("drivers.0.active") == "true"
  })
}

test "people change their own passwords, and the administrator resets a forgotten one" {
  with_server(() => {
    admin = scenes.log_in("admin")
    ann = hire(admin, "ann", 4, "2010-05-01")
    change = `{"old_password":"ann password","password":"only ann knows"}`
    expect ann.client.post("/password", change).status() == 200
    expect anonymous().post("/login", `{"name":"ann","password":"ann password"}`).status() == 401

    expect admin.put("/accounts/{ann.id}/password", `{"password":"ann password"}`).status() == 204
    expect scenes.log_in("ann").get("/rules").status() == 404
  })
}
