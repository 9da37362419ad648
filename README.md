# Driver duty assembly

An HTTP service in which schedulers cut bus schedules into duties, and drivers pick them by
seniority. NOTES.md has the open questions and the finer rules.

    stet build
    ADMIN_NAME=admin ADMIN_PASSWORD='choose a password' tmp/main

It listens on `HOST` and `PORT` (127.0.0.1:8080), and saves to the folder `DATA` (data).

## A week, from start to finish
This needs curl and jq, in a second shell.

```sh
api() { curl -s -X "$2" "127.0.0.1:8080$3" -H "Authorization: Bearer $1" ${4:+--json "$4"}; echo; }
login() { curl -s 127.0.0.1:8080/login --json "{\"name\":\"$1\",\"password\":\"$2\"}" | jq -r .token; }

# The administrator supplies the rules, the travel times and the people.
admin=$(login admin 'choose a password')
api $admin PUT /rules '{"time_zone":"Europe/London","min_break_minutes":30,
  "break_totals":[{"duty_over_minutes":540,"break_minutes":45}],
  "max_driving_without_break_minutes":270,"max_daily_driving_minutes":540,
  "max_weekly_driving_minutes":2400,"max_duty_minutes":780,"min_rest_minutes":660}'
api $admin PUT /relief-points '{"relief_points":{"depot":{"market":10},"market":{"depot":20}}}'
api $admin POST /schedulers '{"name":"sam","password":"password of sam"}'
api $admin POST /drivers '{"name":"ann","password":"password of ann","badge":7,"serving_since":"2009-04-01"}'

# A scheduler loads a block, cuts it, joins the pieces and publishes the week.
sam=$(login sam 'password of sam')
api $sam PUT /days/2027-03-08/blocks/bus1 '{"trips":[
  {"id":"t1","from":"depot","departs":"17:00","to":"market","arrives":"21:00"},
  {"id":"t2","from":"market","departs":"21:30","to":"depot","arrives":"25:10"}]}'
api $sam PUT /days/2027-03-08/duties/night '{"pieces":["t1"]}'  # rejected: uncut, it has no break
api $sam PUT /days/2027-03-08/blocks/bus1/cuts '{"cut_after":["t1"]}'
api $sam PUT /days/2027-03-08/duties/night '{"pieces":["t1","t2"]}'
api $sam POST /weeks/2027-03-08/publish '{"turn_minutes":60}'

# Ann picks, and the scheduler makes the roster final.
api $(login ann 'password of ann') POST /weeks/2027-03-08/picks '{"duties":[{"date":"2027-03-08","name":"night"}]}'
api $sam POST /weeks/2027-03-08/finalize
```

A week is known by its Monday, and a piece by the id of its first trip. Times run on past midnight,
up to 47:59. A week is a `draft` until it's published for `picking`. After the last turn, schedulers
are `assigning` what's left, and may change the schedule, until they make it `final`.

## Routes
Each role may use the routes of those above it in this table, but only a driver gets a turn.

| Who | Route | Body, or what it does |
|-|-|-|
| Anyone | `POST /login` | `name`, `password`. Returns a bearer `token` |
| | `GET /healthz` | |
| Driver | `POST /logout`, `POST /password` | The second takes `old_password` and `password`, and returns a new token |
| | `GET /rules`, `GET /relief-points` | |
| | `GET /weeks/:week`, `…/queue` | The stage, whose turn it is, and the picking order |
| | `GET /weeks/:week/roster`, `…/my-duties` | Every duty with its driver, or the caller's own in full |
| | `GET /days/:date/duties`, `…/:name` | Duties with their pieces and trips |
| | `POST /weeks/:week/picks` | `duties`: all that the driver wants that week, or `[]` to pass. It ends their turn |
| Scheduler | `GET /drivers` | In order of seniority |
| | `GET /days/:date/blocks` | Blocks with their pieces |
| | `GET`, `PUT`, `DELETE /days/:date/blocks/:name` | `trips`, and optionally `cut_after` |
| | `PUT /days/:date/blocks/:name/cuts` | `cut_after`, which replaces the block's cuts |
| | `PUT`, `DELETE /days/:date/duties/:name` | `pieces` |
| | `POST /weeks/:week/publish` | `turn_minutes` |
| | `POST /weeks/:week/skip` | `driver`: the id of the driver whose time is up |
| | `POST /weeks/:week/withdraw` | Goes back to a draft, and takes every driver off |
| | `GET /days/:date/duties/:name/candidates` | Who could take a leftover, most junior first |
| | `PUT`, `DELETE /days/:date/duties/:name/driver` | `driver`: an id |
| | `GET /weeks/:week/problems` | What would keep the roster from being finalized |
| | `POST /weeks/:week/finalize`, `…/reopen` | Goes from `assigning` to `final`, and back |
| Administrator | `PUT /rules`, `PUT /relief-points` | As in the example |
| | `POST /schedulers`, `POST /drivers` | As in the example |
| | `PUT /drivers/:id` | `badge`, `serving_since` |
| | `GET /accounts` | A `role` is 0 for a driver, 1 for a scheduler and 2 for an administrator |
| | `PUT /accounts/:id/active`, `…/password` | `active`, or `password` |

An error is `{"error", "message"}`, with 409 for the wrong stage or turn. A block, duty, pick or
roster that breaks the rules gets 422, with `reasons` that each have a `code` and a `message`.
src/reasons.stet lists the codes. Send an `idempotency-key` header to make a retry safe.

## How far it's checked
| Rule | Proved | Not proved |
|-|-|-|
| Breaks, driving limits and reaching the next bus | The duty check accepts exactly the duties that src/duty_spec.stet calls workable, with travel taken out of every break. Such a duty never has its driver on two buses at once | That only such duties are saved is checked on every write |
| Rest | The rest check accepts a duty exactly when it leaves the full rest before and after each of the duties that it's compared with, is the only one that day, and keeps within the weekly driving limit | Finding the driver's other duties, and placing them in real time, are only tested. The check is run again on every write that gives someone a duty |
| Every trip has exactly one driver | The check of a day passes exactly when every duty has a driver and every trip has one. Cutting a block loses and repeats no trip | Gathering the week's days is only tested. A separate check runs on every write that finalizes a week |
| Nobody picks out of turn | For every route: during picking, a duty goes only to the driver whose turn it is, at their own request. A turn passes only to the next in the queue, and nobody else can pass it on until its time is up or its driver has left. Sorting puts the longest-serving first | That the queue is the active drivers in that order, and stays so, is checked on every write |
| A roster doesn't change under its drivers | For every route: a final week's blocks, duties and drivers don't change, and nor does any duty that has a driver | The proofs for every route trust the store, and rely on a run-time check that a withdrawal clears only its own week |
| Roles | Nothing | Who may change what is checked on every write. Who may read what is tested |

Races, crashes and disk faults are tested in simulation. test/whole_week.py runs a week through the
built program, and slow/largest_week.sh runs the largest: 168,000 trips, 21,000 duties and 10,000
drivers. On four cores its slowest request, finalizing, took 0.4 s, and the server used about
330 MB. Every week is kept in memory, so allow for that.

The decisions are in src/blocks.stet, duties.stet, shifts.stet, coverage.stet and seniority.stet.
src/state.stet and its parts have the stored data, and the rules that every write has to pass.
