// Steps for the tests that run the real server on a simulated network, disk and clock.
import json
import server/scenarios { TestClient, anonymous, as_user }
import ./main

pub fn with_server(scene: fn()) {
  scenarios.run(main.main, settings: ["ADMIN_NAME=admin", "ADMIN_PASSWORD=admin password"], scene)
}

pub fn log_in(name: Str) -> TestClient {
  as_user(name)
    .with_login(anonymous().post("/login", "name={name}&password={name}+password", :form))
}

pub data Person { id: Text, client: TestClient }

fn account(name: Str) -> json.Writer {
  json.object().put("name", name).put("password", "{name} password")
}

pub fn appoint(admin: TestClient, name: Str) -> Person {
  Person {
    id: admin.post("/schedulers", account(name).finish()).text_at("id"),
    client: log_in(name),
  }
}

pub fn hire(admin: TestClient, name: Str, badge: Int, serving_since: Str) -> Person {
  body = account(name).put("badge", badge).put("serving_since", serving_since).finish()
  Person { id: admin.post("/drivers", body).text_at("id"), client: log_in(name) }
}
