// The route by which schedulers give one date the schedule of another.
import error
import json { Json }
import time { Date }
import server/http { Request, Response }
import server/verbs { Verbs }
import ./access { Scheduler }
import ./calendar { ServiceDate }
import ./reasons { reject }
import ./state { State, database }

pub fn add_routes(edit router: http.Router<Text>) {
  // The largest day takes seconds to check. With a time limit, the change shares the core with
  // other requests, and is stopped at 40 times `cpu`.
  router.with(http.Options { time_limit: 2m, cpu: 3s }, group => {
    group.write("POST /days/:date/copy", copy_day)
  })
}

data Original is Json { from: ServiceDate }
data Copied is Json { blocks: Int, duties: Int }

fn copy_day(by: Scheduler, request: Request, date: ServiceDate, sent: Original) -> Response {
  database.write(request, by.caller, (state, _) => make_copy(edit state, sent.from, date))
}

fn make_copy(edit state: State, from: Date, to: Date) -> Response {
  error.check(from != to, "a date can't be copied to itself")
  state.check_open(to)
  if state.blocks.count_under(to) > 0 {
    fail error.conflict("that date already has blocks", code: "day_not_empty")
  }

  if state.blocks.count_under(from) == 0 {
    fail error.conflict("there are no blocks to copy", code: "nothing_to_copy")
  }

  problems = state.unusable_blocks_on(from) + state.unworkable_duties_on(from)
  if not problems.is_empty() {
    return reject("the rules or relief points have changed since that day was made", problems)
  }

  blocks = state.blocks.all().under(from).to_list()
  duties = state.duties.all().under(from).to_list()
  for ((_, name), block) in blocks { state.blocks.insert((to, name), block) }
  for ((_, name), duty) in duties { state.duties.insert((to, name), duty) }
  http.json_of(200, Copied { blocks: blocks.size, duties: duties.size })
}
