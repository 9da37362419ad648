// The routes for what the administrator supplies. Every employee may read it.
import error
import server/http { Request, Response }
import server/verbs { Verbs }
import ./access { Administrator, Employee }
import ./law { Law }
import ./network { Network }
import ./state { current, database }

pub fn add_routes(edit router: http.Router<Text>) {
  router.read("GET /rules", show_rules)

  // allow(mass-assignment): the administrator is meant to set every field.
  router.write("PUT /rules", set_rules)

  router.read("GET /relief-points", show_network)

  // This has room for the times between every pair of some 200 points.
  router.with(http.Options { max_body: 1_000_000, cpu: 1s }, group => {
    // allow(mass-assignment): the administrator is meant to set every field.
    group.write("PUT /relief-points", set_network)
  })
}

fn show_rules(_: Employee) -> Law { error.found(database.state().law.get(current)) }

fn set_rules(caller: Administrator, request: Request, new: Law) -> Response {
  database.write(request, caller, (state, _) => {
    state.law.put(current, new)
    http.json_of(200, new)
  })
}

fn show_network(_: Employee) -> Network { error.found(database.state().network.get(current)) }

fn set_network(caller: Administrator, request: Request, new: Network) -> Response {
  error.check(new.is_consistent(), "every travel time must lead to another relief point")
  database.write(request, caller, (state, _) => {
    state.network.put(current, Frozen.of(new))
    http.empty(204)
  })
}
