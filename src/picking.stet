// The routes for publishing a week's duties, and for the turns in which drivers pick them.
import error
import json { Json }
import server/http { Request, Response }
import server/verbs { Verbs }
import ./access { Employee, Scheduler }
import ./calendar { Monday }
import ./reasons { reject }
import ./state { State, database }
import ./views
import ./weeks { Outcome, Place, Turn, TurnMinutes }

pub fn add_routes(edit router: http.Router<Text>) {
  router.read("GET /weeks/:week", show_week)
  router.read("GET /weeks/:week/queue", show_queue)

  // This goes through every duty of the week.
  router.with(http.Options { cpu: 2s }, group => {
    group.write("POST /weeks/:week/publish", publish)
  })
}

fn show_week(_: Employee, week: Monday) -> views.WeekView { views.of_week(database.state(), week) }

data Queue is Json { queue: List<PlaceView> }
data PlaceView is Json { driver: views.DriverName, outcome: Outcome }

fn show_queue(_: Employee, request: Request, week: Monday) -> Queue {
  database.read(request, state => {
    places = state.queue.all().under(week).values()
    Queue {
      queue: places.map(place => PlaceView {
        driver: views.of_driver(state, place.driver),
        outcome: place.outcome,
      }),
    }
  })
}

data Publication is Json { turn_minutes: TurnMinutes }

fn publish(by: Scheduler, request: Request, week: Monday, sent: Publication) -> Response {
  database.write(request, by.caller, (state, tx) => {
    if state.stage(week) is not :draft { fail state.wrong_stage(week) }
    if calendar.days_of(week).all(date => state.duties.count_under(date) == 0) {
      fail error.conflict("the week has no duties", code: "no_duties")
    }

    problems = state.unworkable_duties(week)
    if not problems.is_empty() {
      return reject("the rules have changed since some duties were made", problems)
    }

    order = state.picking_order()
    first = order.first() else fail error.conflict("there are no drivers", code: "no_drivers")
    for position, driver in order { state.queue.put((week, position), Place { driver }) }
    turn = Turn { position: 0, driver: first, began_at: tx.now, minutes: sent.turn_minutes }
    state.stages.put(week, :picking(turn))
    http.json_of(200, views.of_week(state, week))
  })
}
