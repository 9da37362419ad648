// The routes for what the administrator supplies. Every employee may read it.
import error
import server/http { Request, Response }
import server/verbs { Verbs }
import ./access { Administrator, Employee }
import ./law { Law }
import ./state { current, database }

pub fn add_routes(edit router: http.Router<Text>) {
  router.read("GET /rules", show_rules)

  // allow(mass-assignment): the administrator is meant to set every field.
  router.write("PUT /rules", set_rules)
}

fn show_rules(_: Employee) -> Law { error.found(database.state().law.get(current)) }

fn set_rules(caller: Administrator, request: Request, new: Law) -> Response {
  database.write(request, caller, (state, _) => {
    state.law.put(current, new)
    http.json_of(200, new)
  })
}
