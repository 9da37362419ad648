// The route by which schedulers give one date the schedule of another.
import error
import json { Json }
import time { Date }
import server/http { Request, Response }
import server/store
import server/verbs { Verbs }
import ./access { Scheduler }
import ./calendar { ServiceDate }
import ./network { Name }
import ./reasons { reject }
import ./roster_spec
import ./state { DayKey, State, database }

pub fn add_routes(edit router: http.Router<Text>) {
  // The largest day takes seconds to check. With a time limit, the change shares the core with
  // other requests, and is stopped at 40 times `cpu`.
  router.with(http.Options { time_limit: 2m, cpu: 3s, memory: reasons.request_memory }, group => {
    group.write("POST /days/:date/copy", copy_day)
  })
}

data Original is Json { from: ServiceDate }
data Copied is Json { blocks: Int, duties: Int }

fn copy_day(by: Scheduler, request: Request, date: ServiceDate, sent: Original) -> Response {
  database.write(request, by.caller, (state, _) => make_copy(edit state, sent.from, date))
}

fn make_copy(edit state: State, from: Date, to: Date) -> Response {
  // A copy brings the whole day, or changes nothing.
  claim if succeeds and result.status == 200 {
    every name: Name {
      identical(state.blocks.row((to, name)), (old state).blocks.row((from, name)))
        and identical(state.duties.row((to, name)), (old state).duties.row((from, name)))
    }
  } else {
    identical(state, old state)
  }

  // It never adds to a week that's being picked or is final.
  claim if succeeds and result.status == 200 {
    (old state).stages.row(to.monday()) is none | some(:draft | :assigning)
  }

  // It changes no other date, and nothing that was already there.
  claim every key: DayKey {
    if key.0 != to or key.0 == from or (old state).blocks.row(key) is not none {
      identical(state.blocks.row(key), (old state).blocks.row(key))
    }
  }

  claim every key: DayKey {
    if key.0 != to or key.0 == from or (old state).duties.row(key) is not none {
      identical(state.duties.row(key), (old state).duties.row(key))
    }
  }

  // It changes no driver, record, bid or stage, and nobody has a duty that it brings.
  claim identical(state, State { ..old state, blocks: state.blocks, duties: state.duties })
  claim if succeeds and result.status == 200 {
    every name: Name { state.assignments.row((to, name)) is none }
  }

  // However old the day is, it brings no duty that today's rules forbid.
  claim if succeeds and result.status == 200 {
    every name: Name {
      state.duties.row((to, name)) is none
        or (roster_spec.rules_of(state) is some(rules)
          and roster_spec.is_allowed(state, (to, name), rules))
    }
  }

  error.check(from != to, "a date can't be copied to itself")
  state.check_editable(to)
  if state.blocks.count_under(to) > 0 {
    fail error.conflict("that date already has blocks", code: "day_not_empty")
  }

  if state.blocks.count_under(from) == 0 {
    fail error.conflict("there are no blocks to copy", code: "nothing_to_copy")
  }

  problems = state.unusable_blocks_on(from) + state.unworkable_duties([from])
  if not problems.is_empty() {
    return reject("the rules or relief points have changed since that day was made", problems)
  }

  if state.duties.count_under(to) > 0 or state.assignments.count_under(to) > 0 {
    panic("a date with no blocks has no duties, and so no drivers")
  }

  copy_rows(edit state.blocks, from, to)
  copy_rows(edit state.duties, from, to)
  copied = Copied { blocks: state.blocks.count_under(to), duties: state.duties.count_under(to) }
  http.json_of(200, copied)
}

fn copy_rows<Row: Copy + Owned, By: store.Indexes<DayKey, Row>>(
  edit rows: store.Table<DayKey, Row, store.InMemory, By>,
  from: Date,
  to: Date,
) {
  claim every key: DayKey {
    if key.0 == to and (old rows).row((from, key.1)) is not none {
      identical(rows.row(key), (old rows).row((from, key.1)))
    } else {
      identical(rows.row(key), (old rows).row(key))
    }
  }

  keys = rows.all().under(from).keys()
  prove every key: DayKey {
    keys.has(key) == (key.0 == from and rows.row(key) is not none)
  }

  for at, original in keys {
    invariant every key: DayKey {
      if key.0 == to and keys[..at].has((from, key.1)) {
        identical(rows.row(key), (old rows).row((from, key.1)))
      } else {
        identical(rows.row(key), (old rows).row(key))
      }
    }

    rows.insert((to, original.1), rows.get(original) else panic("the key came from this table"))
  }
}
