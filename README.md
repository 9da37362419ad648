# Driver duty assembly

This is an HTTP service with which a bus operator plans its drivers' work, a week at a time.
Schedulers cut the buses' schedules into working days, and drivers pick those in order of seniority.
The service refuses work that breaks the rules on breaks, driving and rest, and says why. A week's
roster can't be made final until every trip has exactly one driver.

SPEC.md is the owner's brief. NOTES.md lists what must always hold, and the finer rules.

## Words
- A *trip* is one run of a bus, from one stop to another. It belongs to a date, and its times run on
  past midnight, so 25:10 is ten past one the next morning.
- A *block* is one bus's trips for a date.
- A *relief point* is a stop where drivers can swap.
- A *piece* is part of a block, which one driver works without leaving the bus. A scheduler makes
  pieces by *cutting* a block at relief points. Each is known by the id of its first trip.
- A *duty* is one driver's working day. It's made of pieces, which may come from several buses.
- A *roster* says who drives each duty of a week. A week is known by its Monday.
- A driver *may work* a duty if she's active, today's rules allow it, it's her only one on that date,
  her week keeps within the driving limit, and it leaves the full rest around all her other duties.

A week goes through four stages.

| Stage | What happens |
|-|-|
| `draft` | Schedulers load blocks and make duties, which drivers can't see yet. Then they publish the week. |
| `picking` | Drivers take turns to pick, longest-serving first. The schedule can't change. |
| `assigning` | Every turn is over. Schedulers give out what's left, and may change the schedule. |
| `final` | Nothing changes, unless a scheduler reopens the week. |

## Running a week
Run these examples in order, in one shell, starting with no `data` folder. They need curl and jq.

### Start the server
It listens on `HOST` and `PORT` (127.0.0.1:8080), and saves to the folder `DATA` (data). `api` prints
each reply and then its status.

```sh
stet build
export ADMIN_NAME=admin ADMIN_PASSWORD='choose a password'
url=127.0.0.1:8080
start() { tmp/main 2>>server.log & server=$!; curl -s --retry 9 --retry-connrefused $url/healthz; echo; }
stop() { kill $server; wait $server; }
login() { curl -s $url/login --json "{\"name\":\"$1\",\"password\":\"$2\"}" | jq -r .token; }
api() { curl -s -w ' %{http_code}\n' -X $2 "$url$3" -H "Authorization: Bearer $1" --json "$4"; }
start
```

### Supply the rules and the people
The administrator gives the legal limits, and the minutes that it takes to travel between relief
points. A request that needs one of those gets 409 `not_set_up` until then.

```sh
admin=$(login admin 'choose a password')
api $admin PUT /rules '{"time_zone":"Europe/London","min_break_minutes":30,
  "break_totals":[{"duty_over_minutes":540,"break_minutes":45}],
  "max_driving_without_break_minutes":270,"max_daily_driving_minutes":540,
  "max_weekly_driving_minutes":2400,"max_duty_minutes":780,"min_rest_minutes":660}'
api $admin PUT /relief-points '{"relief_points":{"depot":{"market":10},"market":{"depot":20}}}'
api $admin POST /schedulers '{"name":"sam","password":"password of sam"}'
api $admin POST /drivers '{"name":"ann","password":"password of ann","badge":7,"serving_since":"2009-04-01"}'
api $admin POST /drivers '{"name":"bob","password":"password of bob","badge":8,"serving_since":"2015-09-01"}'
sam=$(login sam 'password of sam') ann=$(login ann 'password of ann') bob=$(login bob 'password of bob')
```

### Make the duties
A duty can't be picked once it has begun, so this uses next week. Sam loads a block, and finds that
it's too long to drive without a break. So he cuts it, joins the two pieces, and copies the day.

```sh
next_week() { jq -rn "(now / 86400 + 3) / 7 | (floor * 7 + 4 + $1) * 86400 | strftime(\"%Y-%m-%d\")"; }
monday=$(next_week 0) tuesday=$(next_week 1)
api $sam PUT /days/$monday/blocks/bus1 '{"trips":[
  {"id":"t1","from":"depot","departs":"17:00","to":"market","arrives":"21:00"},
  {"id":"t2","from":"market","departs":"21:30","to":"depot","arrives":"25:10"}]}'
api $sam PUT /days/$monday/duties/night '{"pieces":["t1"]}'  # 422, since it has no break
api $sam PUT /days/$monday/blocks/bus1/cuts '{"cut_after":["t1"]}'
api $sam PUT /days/$monday/duties/night '{"pieces":["t1","t2"]}'
api $sam POST /days/$tuesday/copy '{"from":"'$monday'"}'
```

### Publish, pick and finalize
Ann's turn comes first. Bob can't be there for his, so he leaves a *bid*, which picks for him as soon
as her turn is over.

```sh
api $sam POST /weeks/$monday/publish '{"turn_minutes":60}'
api $bob PUT /weeks/$monday/bid '{"min_duties":1,"max_duties":5,"choices":[
  {"date":"'$monday'","name":"night"},
  {"date":"'$tuesday'","starts_from":"12:00","ends_by":"26:00"}]}'
api $ann POST /weeks/$monday/picks '{"duties":[{"date":"'$monday'","name":"night"}]}'
api $bob GET /weeks/$monday/bid
api $sam POST /weeks/$monday/finalize
```

Ann now has Monday's night, and Bob has Tuesday's. A driver who misses her turn may still pick, until
a scheduler skips her or closes picking. She then loses that week's turn.

### Change a final roster
Sam reopens the week, takes Ann off her duty, and gives it to the most junior driver who may work it.
A duty that nobody picked is given out in the same way, even if it has begun. To edit a duty, he has
to take its driver off first.

```sh
api $sam POST /weeks/$monday/reopen
api $sam DELETE /days/$monday/duties/night/driver
junior=$(api $sam GET /days/$monday/duties/night/candidates | jq -rn 'input.drivers[0].id')
api $sam PUT /days/$monday/duties/night/driver '{"driver":"'$junior'"}'
api $sam POST /weeks/$monday/finalize
```

## Backing up and restoring
Everything is in the data folder. Stop the server while you copy it, and keep the copy on another
machine. It holds password hashes and drivers' bids, so keep it private.

```sh
stop
(umask 077; tar -czf backup.tar.gz data)
start
```

To restore it, stop the server, move the old folder aside and unpack the copy. `DATA_THERE=1` makes
the server refuse to start if it finds no data, instead of starting empty.

```sh
stop
mv data data.old
tar -xzf backup.tar.gz
export DATA_THERE=1
start
api $ann GET /weeks/$monday/roster
stop
```

- A restore undoes everything since the backup, including picks, changes of password and the
  shutting out of a driver. Tokens that worked then work again.
- Take a backup before you run a new build. It opens an earlier build's data, but may upgrade it so
  that the earlier one no longer can.
- If the data is damaged, the server usually refuses to start. But if its files are cut short after a
  crash, it starts without the lost writes, and only its log says so.

## Size limits
| What | At most | Beyond that |
|-|-|-|
| A request's body | 262,144 bytes, or 1,000,000 for the relief points | 413 `too_large` |
| The name of a stop, trip, block or duty | 100 bytes | 400, or 404 in a path |
| A person's name | 64 bytes | 400 |
| A block | 500 trips, and 500 ids in `cut_after`, counting repeats | 400 |
| A duty | 50 pieces | 400 |
| A pick, and a bid | 7 duties, and 30 choices | 400 |
| A turn | 10,080 minutes | 400 |
| The rules' `break_totals` | 20 entries | 400 |
| A date | 25,000 trips and 3,000 duties | 409 |
| Drivers, active or not | 10,000 | 409 |
| A reply's `reasons` or `problems` | 50,000 | It has the first 50,000, and `"more": true` |

Dates are from 2001 to 9000, and times from 00:00 to 47:59. A block's or a duty's name can't have a
slash. Every driver in a week's queue may leave a bid.

Every week is kept for ever, in memory, with its bids and records. Allow about 700 MB for two of the
largest. Once memory is full, a write that adds data gets 507.

## Routes
Each role may use the routes of those above it in this table, but only a driver gets a turn.

| Who | Route | Body, or what it does |
|-|-|-|
| Anyone | `POST /login` | `name`, `password`. Returns a bearer `token` |
| | `GET /healthz` | |
| Driver | `POST /logout`, `POST /password` | The second takes `old_password` and `password`, and returns a new token |
| | `GET /rules`, `GET /relief-points` | |
| | `GET /weeks/:week`, `…/queue` | The stage, whose turn it is, and the picking order, with who `has_bid` |
| | `GET /weeks/:week/roster`, `…/my-duties` | Every duty with its driver, and the records in `relieved`, by date, duty name and driver's name. Or the caller's own in full |
| | `GET /days/:date/duties`, `…/:name` | Duties with their pieces and trips |
| | `POST /weeks/:week/picks` | `duties`: all that the driver wants that week, or `[]` to pass. It ends their turn |
| | `GET`, `PUT`, `DELETE /weeks/:week/bid` | The caller's own bid, or 404. `PUT` and `DELETE` need the stage `picking`, and get 409 `no_turn_left` once her turn is over |
| Scheduler | `GET /drivers` | In order of seniority |
| | `GET /days/:date/blocks` | Blocks with their pieces |
| | `GET`, `PUT`, `DELETE /days/:date/blocks/:name` | `trips`, and optionally `cut_after` |
| | `PUT /days/:date/blocks/:name/cuts` | `cut_after`, which replaces the block's cuts |
| | `PUT`, `DELETE /days/:date/duties/:name` | `pieces` |
| | `POST /days/:date/copy` | `from`: another date. Returns how many `blocks` and `duties` were copied |
| | `POST /weeks/:week/publish` | `turn_minutes` |
| | `POST /weeks/:week/skip` | `driver`: the id of the driver whose time is up |
| | `POST /weeks/:week/close-picking` | Runs every waiting bid in the queue's order, marks each turn that's left unfilled as `missed`, keeps the picks, and goes on to `assigning`. Until 24 real hours before the earliest departure of any trip on the week's dates, in a duty or not, it gets 409 `too_early` |
| | `POST /weeks/:week/withdraw` | Goes back to a draft, drops the bids and takes every driver off, unless one has started work |
| | `GET /days/:date/duties/:name/candidates` | Who could take a leftover, most junior first |
| | `PUT`, `DELETE /days/:date/duties/:name/driver` | `PUT` takes `driver`: an id. `DELETE` takes `?absent=true`, or `false`, which is the default |
| | `GET /weeks/:week/problems` | What would keep the roster from being finalized |
| | `POST /weeks/:week/finalize`, `…/reopen` | Goes from `assigning` to `final`, and back |
| Administrator | `PUT /rules`, `PUT /relief-points` | As in the example |
| | `POST /schedulers`, `POST /drivers` | As in the example |
| | `PUT /drivers/:id` | `badge`, `serving_since` |
| | `GET /accounts` | A `role` is 0 for a driver, 1 for a scheduler and 2 for an administrator |
| | `PUT /accounts/:id/active`, `…/password` | `active`, or `password` |

An error is `{"error", "message"}`, with 409 for the wrong stage or turn. A block, duty, copy, pick
or roster that breaks the rules gets 422, with `reasons` that each have a `code` and a `message`.
src/reasons.stet lists the codes. Send an `idempotency-key` header to make a retry safe.

### Copying a day
A copy brings every block with its cuts, and every duty, but no driver, record or bid. The two dates
are separate afterward. `from` may be any other date, whatever its week's stage. A copy that's
refused changes nothing, and gets the first of these that applies:
1. 400, if `from` is missing, isn't a date from 2001 to 9000, or is the date itself.
2. 409 `wrong_stage`, if the date's week is `picking` or `final`.
3. 409 `day_not_empty`, if the date has a block.
4. 409 `nothing_to_copy`, if `from` has none.
5. 422 with `reasons`, if today's rules or relief points forbid any of the blocks or duties.

### Bids
A bid lists its `choices` best first, and needs 0 ≤ `min_duties` ≤ `max_duties` ≤ 7. A choice matches
the duties of its `date` that meet whichever of `name`, `starts_from` and `ends_by` it gives. Its
times are the timetable's, so 02:00 the next morning is 26:00, and an `ends_by` that's earlier than
its `starts_from` gets 400. That can't catch every such slip: an `ends_by` alone is taken as written.
If an earlier build saved a choice with its times out of order, it matches nothing.

A bid's `status` is `waiting` until it's run: when her turn begins, or at once if it already has.
Each choice in order then finds the earliest of its matches that she could pick along with those
already found, or of several the first by name, until there are `max_duties`. `found` lists them.
- With at least `min_duties`, it's `filled`. That's her pick, and the next turn begins, which may run
  another bid. It's all saved with the request that set it off.
- With fewer, or if she's inactive, it's `short`. She gets nothing, and keeps her turn and its time.

### Records
Taking a driver off a duty at or after its first departure leaves a *record*. The whole duty, as it
then stood, still counts as hers for rest, weekly driving and one duty a date, even if it's edited or
deleted. A record covers no trip, and doesn't stop anyone else taking the duty.

Giving her a duty with the record's date, name and first departure is judged without her record, and
replaces it. Any other duty of that date gets `second_duty_in_day`. So to count only what she drove,
take her off, cut the duty down and give it back. If she drove none of it, take her off with
`?absent=true`, which leaves no record. The service takes the scheduler's word for what was driven.

## What's proved, and what's only tested
`stet prove --thorough` checks the proofs, and `stet test --thorough --scripts` runs the tests.

### Proved
Each of these holds for every route, unless it names a check or a function. The `*_spec` files in
src/ state the rules exactly.
- **Duties.** The duty check accepts exactly those that keep the rules on breaks, driving and
  reaching the next bus. Travel is never a break, and nobody is needed on two buses at once.
- **Blocks.** The block check passes only trips that follow on and have different ids, with fewer
  cuts than trips. Cutting loses and repeats no trip.
- **Rest.** Nobody is given a duty that she may not work, counting her records, and with times placed
  as NOTES.md says.
- **Records.** The function that takes a driver off a begun duty leaves her a record of all of it,
  unless it's told that she was absent. Such duties lose their drivers only one at a time, and never
  by a withdrawal. A record is made only of the duty that she's losing, and stays until she's given
  one of the same date, name and first departure, whatever its trips are.
- **Coverage.** A week becomes final only if every duty has a driver, every trip has exactly one, and
  each driver may work each of her duties in it that isn't over.
- **Turns.** The picking order is the active drivers, once each, longest-serving first. During
  picking, a driver gets a duty only in her turn, by her own pick or bid, and before it has begun.
  Turns pass over only filled bids, and each starts with its full time. Nobody else can end an
  active driver's turn early, except by a withdrawal, or by closing from 24 hours before the first trip.
- **Bids.** A bid is run only in its place in the queue, and again only at its driver's request. A
  filled bid gives her all that it found, which matches her choices, minimum and maximum. The function
  that runs bids gives out nothing else. Only she can save a bid, only during picking, and only with
  its times in order. Nobody else can remove it, except by withdrawing the week.
- **A steady roster.** A final week's blocks, duties and drivers don't change. In any week, a duty
  can't be changed or deleted and still have a driver.
- **Copies.** The function that copies a day brings exactly its blocks and duties, or changes nothing.
  Today's rules allow each of those duties, and none has a driver. It changes nothing else.
- **What's legal is accepted.** The functions for picking, assigning, finalizing, withdrawing and
  closing succeed exactly when the request is legal. The first three then do what was asked. Closing
  keeps every pick, adds only those of filled bids, and goes on to `assigning`.
- **Reasons.** The searches for forbidden duties and for a roster's problems never come back empty if
  there's a fault. The function that cuts their lists keeps the first 50,000, and says if there's more.

### Checked on every write
The server tests each change against these as it runs, and saves none that breaks one.
- Only blocks and duties that pass their checks are saved, and a driver may work what she's given.
- Trip ids are unique on a date, and a duty's trips are those of the blocks. The proof of coverage
  relies on that.
- The queue is saved in order of seniority and stays so, and no bid is left waiting once its turn has
  begun. A withdrawal drops every pick and bid.
- A date with no blocks has no duties or drivers. That's checked by each copy, whose proof relies on it.
- Each role changes only what it may of the rules, the drivers, the schedule and a week. Nothing
  about roles is proved.

### Only tested
| About | It's only tested that |
|-|-|
| Blocks | A block starts, ends and is cut at relief points. |
| Times | A date whose noon the clocks skip is placed rightly, and no date from 2001 to 2099 has two noons. |
| Records | No other route frees a begun duty without a record, and the roster's `relieved` is right. |
| Turns | Closing marks turns as missed, and a refused driver is given the right reasons. |
| Bids | Each choice finds its best match and no more, and a bid is filled whenever it should be. Of several bids in one request, the senior's gets its duties first. |
| Privacy | No other account can learn a waiting bid's choices, and a driver learns nothing of a draft's duties. |
| Accounts | Only the right roles read each route and manage accounts, and a bid outlasts a reset of its driver's password. |
| A steady roster | Editing a duty that has a driver is refused, and doesn't just take her off it. |
| Copies | A legal copy is accepted, its counts are right, and the refusals come in order. |
| What's legal | The checks on every write let a legal change be saved. Random requests are compared with a plain model. |
| Reasons | A search stops no sooner than 50,000, and its reasons are in order and fit a request's time and memory. |
| Routes | A route hands a proved function what was sent, such as `absent` or a copy's two dates. |
| Faults | The rules hold through races, crashes and disk faults, which are simulated. |

### Trusted, or not promised
- The proofs trust the store, and say nothing of a request that panics, which saves nothing.
- The time zone data is trusted, and is tested on clock changes in six zones. The proofs about giving
  out duties and finalizing suppose a zone within a day of UTC, which is tested for all until 2100.
- A duty is judged by the rules and the time zone as they are when it's given out or finalized. Newer
  ones can make a final roster illegal, and only its list of problems shows that.
- A driver may not keep a pick. Once picking is over, a scheduler can take her off it.
- The administrator can reset a driver's password, and so sign in as her.

### Scripts that run the built program
The gate runs those in test/. The times are for one request on four cores, and other writes wait
while a long one runs.

| Script | What it tries | Slowest |
|-|-|-|
| test/readme.py | The examples on this page | |
| test/old_data.py | An earlier build's data, with repeated cuts and a bid whose times are out of order | |
| test/whole_week.py | A week by picks and then by bids, and another that leaves every driver records | |
| test/largest_day.py | Copies of the largest day, in three shapes | 2 to 5 s |
| test/many_faults.py | The largest week with every duty at fault, and a reply of about 200 MB | 0.7 s |
| test/many_bids.py | A pass, a skip and a closing that each run 1,000 bids | 0.6 s |
| slow/largest_week.sh | whole_week.py with 168,000 trips, 21,000 duties and 10,000 drivers | 3 s |
| slow/most_bids.sh | many_bids.py with 9,999 bids, which are allowed ten minutes | 1 s, or 13 s if built to be slow |

## Where things are
These are in src/. Each file begins by saying what it's for, and x.tests has the tests of x.stet.

| For | See |
|-|-|
| The routes | main, access, accounts, administration, picking, views and each `*_routes` |
| Plain values, and the decisions about them | blocks, duties, shifts, coverage, seniority, bids, weeks, law, network, calendar and reasons |
| The stored data, and what every write has to pass | state and state_rules |
| Questions about the stored data, as parts of state | lookups, driver_shifts, records, giving, departures, rechecking and finalizing |
| Moving the turn and running bids | turns and offers |
| What the proofs say, and why they hold | each `*_spec`, and then fitting and each `*_lemmas` |
| The tests' helpers | scenes.tests, bid_scenes.tests, replies.tests and samples.tests |
| The plain model, and the random requests | roster_model.tests and roster_trials.tests |

saved/ records the layout of the stored data, and proofs/ keeps the proofs that took a long search.
Stet writes both.
