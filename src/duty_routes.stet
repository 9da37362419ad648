// The routes by which schedulers join pieces into duties.
import error
import json { Json }
import server/http { Request, Response }
import server/verbs { Verbs }
import ./access { Employee, Scheduler }
import ./blocks { Piece }
import ./calendar { ServiceDate }
import ./duties { Duty }
import ./network { Name }
import ./reasons { Reason, reject }
import ./state { State, database }
import ./views { DutyView }

pub fn add_routes(edit router: http.Router<Text>) {
  router.read("GET /days/:date/duties", list)
  router.read("GET /days/:date/duties/:name", show)
  router.write("PUT /days/:date/duties/:name", assemble)
  router.write("DELETE /days/:date/duties/:name", delete)
}

data Duties is Json { duties: List<DutyView> }

fn list(caller: Employee, request: Request, date: ServiceDate) -> Duties {
  database.read(request, state => {
    access.check_may_see(caller, state.stage(date.monday()))
    Duties {
      duties: state.duties.all()
        .under(date)
        .map(row => views.of_duty(state, row.key(), row.value())),
    }
  })
}

fn show(caller: Employee, date: ServiceDate, name: Name) -> DutyView {
  state = database.state()
  access.check_may_see(caller, state.stage(date.monday()))
  views.of_duty(state, (date, name), error.found(state.duties.get((date, name))))
}

type PieceIds = List<Name> where 1 <= it.size <= 50, "must have 1 to 50 pieces"
data NewDuty is Json { pieces: PieceIds }

fn assemble(
  by: Scheduler,
  request: Request,
  date: ServiceDate,
  name: Name,
  new: NewDuty,
) -> Response {
  database.write(request, by.caller, (state, _) => {
    check_may_change(state, date, name)
    (pieces, unavailable) = gather(state, date, name, new.pieces)
    if not unavailable.is_empty() {
      return reject("the duty can't have those pieces", unavailable)
    }

    duty = Duty { pieces: pieces.sorted_by(piece => piece.starts().minutes) }
    rules = state.work_rules()
    problems = duty.problems(rules.law, rules.network)
    if not problems.is_empty() { return reject("the duty can't be worked", problems) }

    state.duties.put((date, name), duty)
    http.json_of(200, views.of_duty(state, (date, name), duty))
  })
}

// Returns the pieces that this duty may have, and why it can't have the others.
fn gather(state: State, date: ServiceDate, name: Str, ids: [Name]) -> (List<Piece>, List<Reason>) {
  var pieces = List<Piece>(), unavailable = List<Reason>()
  for id in ids {
    piece = state.find_piece(date, id) else {
      unavailable.push(Reason { code: :unknown_piece, message: "no piece starts with trip {id}" })
      continue
    }

    if state.duty_with_trip(date, id) is some(other) and other != name {
      unavailable.push(Reason { code: :piece_in_use, message: "piece {id} is in duty {other}" })
    } else {
      pieces.push(piece)
    }
  }

  (pieces, unavailable)
}

fn delete(by: Scheduler, request: Request, date: ServiceDate, name: Name) -> Response {
  database.write(request, by.caller, (state, _) => {
    check_may_change(state, date, name)
    _ = error.found(state.duties.get((date, name)))
    state.duties.remove((date, name))
    http.empty(204)
  })
}

// A driver's rest was checked against the duty as it is, and they may have chosen it for that.
fn check_may_change(state: State, date: ServiceDate, name: Name) {
  state.check_editable(date)
  if state.assignments.has((date, name)) {
    fail error.conflict("take its driver off the duty first", code: "has_driver")
  }
}
