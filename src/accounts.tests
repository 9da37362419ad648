import server/scenarios { TestClient, anonymous }
import ./replies { column }
import ./scenes { appoint, hire, with_server }

with scenarios

fn names_by_seniority(client: TestClient) -> Text {
  column(client.get("/drivers"), "drivers", "name")
}

test "drivers are listed longest-serving first, and a tie goes to the lower badge" {
  with_server(() => {
    admin = scenes.log_in("admin")
    sam = appoint(admin, "sam").client
    cat = hire(admin, "cat", 1, "2020-01-01")
    _ = hire(admin, "bob", 30, "2010-05-01")
    _ = hire(admin, "ann", 4, "2010-05-01")
    expect names_by_seniority(sam) == "ann bob cat"

    earlier = `{"badge":1,"serving_since":"1999-12-31"}`
    expect cat.client.put("/drivers/{cat.id}", earlier).status() == 403
    expect sam.put("/drivers/{cat.id}", earlier).status() == 403
    expect admin.put("/drivers/{cat.id}", earlier).status() == 200
    expect names_by_seniority(sam) == "cat ann bob"
  })
}

test "a badge or a name is used only once, and a refused driver gets no account" {
  with_server(() => {
    admin = scenes.log_in("admin")
    _ = hire(admin, "ann", 4, "2010-05-01")
    bob = `{"name":"bob","password":"bob password","badge":4,"serving_since":"2011-01-01"}`
    expect admin.post("/drivers", bob).text_at("error") == "badge_taken"
    expect admin.post("/schedulers", `{"name":"Ann","password":"a long one"}`).status() == 409
    expect admin.get("/accounts").int_at("accounts.size") == 2
  })
}

test "someone who is made inactive is shut out until they're active again" {
  with_server(() => {
    admin = scenes.log_in("admin")
    ann = hire(admin, "ann", 4, "2010-05-01")
    scenes.set_active(admin, ann, false)
    expect ann.client.get("/rules").status() == 401
    expect anonymous().post("/login", `{"name":"ann","password":"ann password"}`).status() == 403
    expect admin.get("/drivers").json_at("drivers.0.active") == "false"

    scenes.set_active(admin, ann, true)
    expect scenes.log_in("ann").get("/rules").status() == 404
    expect admin.get("/drivers").json_at("drivers.0.active") == "true"
  })
}

test "people change their own passwords, and the administrator resets a forgotten one" {
  with_server(() => {
    admin = scenes.log_in("admin")
    ann = hire(admin, "ann", 4, "2010-05-01")
    change = `{"old_password":"ann password","password":"only ann knows"}`
    expect ann.client.post("/password", change).status() == 200
    expect anonymous().post("/login", `{"name":"ann","password":"ann password"}`).status() == 401

    expect admin.put("/accounts/{ann.id}/password", `{"password":"ann password"}`).status() == 204
    expect scenes.log_in("ann").get("/rules").status() == 404
  })
}
