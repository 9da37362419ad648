import json
import server/scenarios { anonymous, kill, start }
import ./replies { codes, conflict }
import ./samples { usual_law, usual_network_json }
import ./scenes { join_pieces, load_block, log_in, monday, with_server }

with scenarios

test "the administrator's rules are kept through a crash" {
  with_server(() => {
    (admin, rules) = (log_in("admin"), json.encode(usual_law()))
    expect admin.get("/rules").status() == 404
    expect anonymous().put("/rules", rules).status() == 401
    expect admin.put("/rules", rules).status() == 200

    kill()
    start([])
    expect admin.get("/rules").body == rules
  })
}

test "rules that make no sense are refused" {
  with_server(() => {
    (admin, rules) = (log_in("admin"), json.encode(usual_law()))
    expect admin.put("/rules", rules.replace("London", "Atlantis")).text_at("field") == "time_zone"
    expect admin.put("/rules", rules.replace("660", "0")).text_at("field") == "min_rest_minutes"
    expect admin.put("/rules", `{"time_zone":"UTC"}`).status() == 400
    expect admin.get("/rules").status() == 404
  })
}

test "travel times are kept only if they lead from one relief point to another" {
  with_server(() => {
    admin = log_in("admin")
    expect admin.put("/relief-points", usual_network_json).status() == 204
    for times in [`{"markte":5}`, `{"depot":5}`, `{"market":-1}`] {
      body = `{"relief_points":{"market":{},"depot":` + times + "}}"
      expect admin.put("/relief-points", body).status() == 400
    }

    expect admin.get("/relief-points").body == usual_network_json
  })
}

test "a block needs relief points, and a duty needs the rules too" {
  with_server(() => {
    (admin, trips) = (log_in("admin"), ["a depot 06:00 depot 10:00"])
    expect conflict(load_block(admin, monday, "a", trips)) == "not_set_up"
    expect admin.put("/relief-points", usual_network_json).status() == 204
    expect load_block(admin, monday, "a", trips).status() == 200

    expect conflict(join_pieces(admin, monday, "a", ["a"])) == "not_set_up"
    expect conflict(admin.get("/weeks/{monday}/problems")) == "not_set_up"
    expect codes(join_pieces(admin, monday, "a", ["missing"])) == "unknown_piece"
    expect conflict(scenes.publish(admin, monday)) == "no_duties"
  })
}
