# Driver duty assembly

An HTTP service in which schedulers cut bus schedules into duties, and drivers pick them by
seniority. NOTES.md has the open questions and the finer rules.

    stet build
    ADMIN_NAME=admin ADMIN_PASSWORD='choose a password' tmp/main

It listens on `HOST` and `PORT` (127.0.0.1:8080), and saves to the folder `DATA` (data). It opens an
earlier build's data, but upgrades it, so keep a copy of that folder if you may need to go back.

## A week, from start to finish
This needs curl and jq, in a second shell.

```sh
api() { curl -s -X "$2" "127.0.0.1:8080$3" -H "Authorization: Bearer $1" ${4:+--json "$4"}; echo; }
login() { curl -s 127.0.0.1:8080/login --json "{\"name\":\"$1\",\"password\":\"$2\"}" | jq -r .token; }

# The administrator supplies the rules, the travel times and the people.
admin=$(login admin 'choose a password')
api $admin PUT /rules '{"time_zone":"Europe/London","min_break_minutes":30,
  "break_totals":[{"duty_over_minutes":540,"break_minutes":45}],
  "max_driving_without_break_minutes":270,"max_daily_driving_minutes":540,
  "max_weekly_driving_minutes":2400,"max_duty_minutes":780,"min_rest_minutes":660}'
api $admin PUT /relief-points '{"relief_points":{"depot":{"market":10},"market":{"depot":20}}}'
api $admin POST /schedulers '{"name":"sam","password":"password of sam"}'
api $admin POST /drivers '{"name":"ann","password":"password of ann","badge":7,"serving_since":"2009-04-01"}'

# A duty can't be picked once it has begun, so this uses next week. 1 January 1970 was a Thursday.
monday=$(jq -rn '(now / 86400 + 3) / 7 | (floor * 7 + 4) * 86400 | strftime("%Y-%m-%d")')

# A scheduler loads a block, cuts it, joins the pieces and publishes the week.
sam=$(login sam 'password of sam')
api $sam PUT /days/$monday/blocks/bus1 '{"trips":[
  {"id":"t1","from":"depot","departs":"17:00","to":"market","arrives":"21:00"},
  {"id":"t2","from":"market","departs":"21:30","to":"depot","arrives":"25:10"}]}'
api $sam PUT /days/$monday/duties/night '{"pieces":["t1"]}'  # rejected: uncut, it has no break
api $sam PUT /days/$monday/blocks/bus1/cuts '{"cut_after":["t1"]}'
api $sam PUT /days/$monday/duties/night '{"pieces":["t1","t2"]}'
api $sam POST /weeks/$monday/publish '{"turn_minutes":60}'

# Ann picks, and the scheduler makes the roster final.
api $(login ann 'password of ann') POST /weeks/$monday/picks '{"duties":[{"date":"'$monday'","name":"night"}]}'
api $sam POST /weeks/$monday/finalize
```

A week is known by its Monday, and a piece by the id of its first trip. Times run on past midnight,
up to 47:59. A week is a `draft` until it's published for `picking`. After the last turn, or once
picking is closed, schedulers are `assigning` what's left, and may change the schedule, until they
make it `final`. A duty that has made its first departure can be assigned, but not picked.

Taking a driver off a duty at or after its first departure leaves a *record*. The whole duty, as it
then stood, still counts as hers for rest, weekly driving and one duty a date, even if it's edited or
deleted. A record covers no trip, and doesn't stop anyone else taking the duty. Giving her a duty with
the record's date, name and first departure is judged without her record, and replaces it. Any other
duty of that date gets `second_duty_in_day`. So to count only what she drove, take her off, cut the
duty down and give it back. If she drove none of it, take her off with `?absent=true`, which leaves
no record. The service takes the scheduler's word for what was driven.

## Copying a day
Sam could have given Tuesday the same schedule before publishing the week:

```sh
tuesday=$(jq -rn --arg day $monday '$day + "T00:00:00Z" | fromdate + 86400 | strftime("%Y-%m-%d")')
api $sam POST /days/$tuesday/copy '{"from":"'$monday'"}'  # {"blocks":1,"duties":1}
```

That copies every block with its cuts, and every duty, but no driver, record or bid. The two dates
are separate afterward. `from` may be any other date, whatever its week's stage. A copy that's
refused changes nothing, and gets the first of these that applies:
1. 400, if `from` is missing, isn't a date from 2001 to 9000, or is the date itself.
2. 409 `wrong_stage`, if the date's week is `picking` or `final`.
3. 409 `day_not_empty`, if the date has a block.
4. 409 `nothing_to_copy`, if `from` has none.
5. 422 with `reasons`, if today's rules or relief points forbid any of the blocks or duties.

## Bids
A driver who can't be there in her turn leaves a *bid*, which picks for her. In place of her pick
above, Ann could have sent this at any time after the week was published:

```sh
api $(login ann 'password of ann') PUT /weeks/$monday/bid '{"min_duties":1,"max_duties":5,"choices":[
  {"date":"'$monday'","name":"night"},
  {"date":"'$monday'","starts_from":"06:00","ends_by":"18:00"}]}'
```

It has up to 30 `choices`, best first, and 0 ≤ `min_duties` ≤ `max_duties` ≤ 7. A choice matches the
duties of its `date` that meet whichever of `name`, `starts_from` and `ends_by` it gives. Its times
are the timetable's, so 02:00 the next morning is 26:00, and an `ends_by` that's earlier than its
`starts_from` gets 400. That can't catch every such slip: an `ends_by` alone is taken as written.

A bid's `status` is `waiting` until it's run: when her turn begins, or at once if it already has.
Each choice in order then finds the earliest of its matches that she could pick along with those
already found, or of several the first by name, until there are `max_duties`. `found` lists them.
- With at least `min_duties`, it's `filled`. That's her pick, and the next turn begins, which may run
  another bid. It's all saved with the request that set it off.
- With fewer, or if she's inactive, it's `short`. She gets nothing, and keeps her turn and its time.

There's no limit on a week's bids, so every driver in the queue may leave one.

## Routes
Each role may use the routes of those above it in this table, but only a driver gets a turn.

| Who | Route | Body, or what it does |
|-|-|-|
| Anyone | `POST /login` | `name`, `password`. Returns a bearer `token` |
| | `GET /healthz` | |
| Driver | `POST /logout`, `POST /password` | The second takes `old_password` and `password`, and returns a new token |
| | `GET /rules`, `GET /relief-points` | |
| | `GET /weeks/:week`, `…/queue` | The stage, whose turn it is, and the picking order, with who `has_bid` |
| | `GET /weeks/:week/roster`, `…/my-duties` | Every duty with its driver, and the records in `relieved`, by date, duty name and driver's name. Or the caller's own in full |
| | `GET /days/:date/duties`, `…/:name` | Duties with their pieces and trips |
| | `POST /weeks/:week/picks` | `duties`: all that the driver wants that week, or `[]` to pass. It ends their turn |
| | `GET`, `PUT`, `DELETE /weeks/:week/bid` | The caller's own bid, or 404. `PUT` and `DELETE` need the stage `picking`, and get 409 `no_turn_left` once her turn is over |
| Scheduler | `GET /drivers` | In order of seniority |
| | `GET /days/:date/blocks` | Blocks with their pieces |
| | `GET`, `PUT`, `DELETE /days/:date/blocks/:name` | `trips`, and optionally `cut_after` |
| | `PUT /days/:date/blocks/:name/cuts` | `cut_after`, which replaces the block's cuts |
| | `PUT`, `DELETE /days/:date/duties/:name` | `pieces` |
| | `POST /days/:date/copy` | `from`: another date. Returns how many `blocks` and `duties` were copied |
| | `POST /weeks/:week/publish` | `turn_minutes` |
| | `POST /weeks/:week/skip` | `driver`: the id of the driver whose time is up |
| | `POST /weeks/:week/close-picking` | Runs every waiting bid in the queue's order, marks each turn that's left unfilled as `missed`, keeps the picks, and goes on to `assigning`. Until 24 real hours before the earliest departure of any trip on the week's dates, in a duty or not, it gets 409 `too_early` |
| | `POST /weeks/:week/withdraw` | Goes back to a draft, drops the bids and takes every driver off, unless one has started work |
| | `GET /days/:date/duties/:name/candidates` | Who could take a leftover, most junior first |
| | `PUT`, `DELETE /days/:date/duties/:name/driver` | `PUT` takes `driver`: an id. `DELETE` takes `?absent=true`, or `false`, which is the default |
| | `GET /weeks/:week/problems` | What would keep the roster from being finalized |
| | `POST /weeks/:week/finalize`, `…/reopen` | Goes from `assigning` to `final`, and back |
| Administrator | `PUT /rules`, `PUT /relief-points` | As in the example |
| | `POST /schedulers`, `POST /drivers` | As in the example |
| | `PUT /drivers/:id` | `badge`, `serving_since` |
| | `GET /accounts` | A `role` is 0 for a driver, 1 for a scheduler and 2 for an administrator |
| | `PUT /accounts/:id/active`, `…/password` | `active`, or `password` |

An error is `{"error", "message"}`, with 409 for the wrong stage or turn. A block, duty, copy, pick
or roster that breaks the rules gets 422, with `reasons` that each have a `code` and a `message`.
src/reasons.stet lists the codes. A reply with over 50,000 `reasons` or `problems` to give has the
first 50,000, and `"more": true`. Send an `idempotency-key` header to make a retry safe.

## How far it's checked
A driver *may work* a duty if all of these hold. Her records count as duties that she has.
- She's active, and today's rules allow the duty.
- It's her only duty on that date, and her week keeps within the driving limit.
- It leaves the full rest before and after every other duty that she has, on any date.

What's proved holds for every route, unless it names one check or function. *Checked on every write*
means that the server tests each change as it runs, and saves none that breaks the rule.

**Breaks, driving limits and reaching the next bus**
- Proved: the duty check accepts exactly the duties that keep those rules, as src/duty_spec.stet
  states them. Travel never counts as a break, and no duty needs its driver on two buses at once.
  The block check passes only trips that follow on in time and place, and have different ids,
  with fewer cuts than trips.
- Checked on every write: only duties and blocks that pass those checks are saved.
- Only tested: that a block starts, ends and is cut at relief points.

**Rest**
- Proved: nobody is given a duty that she may not work, as src/roster_spec.stet states it. A duty's
  times count from twelve hours before its date's noon, in the rules' time zone.
- Only tested: a date whose noon the clocks skip, and that no date from 2001 to 2099 has two noons.

**Work that has begun still counts**
- Proved: the function that takes a driver off a duty that has begun leaves her a record of all of
  it, unless it's told that she was absent. Such duties lose their drivers only one at a time, and
  never by a withdrawal. A record is made only of the duty that she's losing. It stays until she's
  given a duty of that date, name and first departure, which replaces it whatever its trips are.
- Only tested: that no other route frees such a duty without a record, and the roster's `relieved`.

**Every trip has exactly one driver**
- Proved: a week becomes final only if every duty has a driver, every trip has exactly one, and each
  driver may work each of her duties in it that isn't over. Cutting a block loses and repeats no trip.
- Checked on every write: trip ids are unique on a date, and a duty's trips are those of the blocks.
  The proof relies on that, since it knows a trip by its id.

**Nobody picks out of turn, or picks a duty that has begun**
- Proved: the picking order is the active drivers, once each, longest-serving first. During picking,
  a driver gets a duty only in her turn, by her own pick or bid, and only before its first departure.
  Turns go down the queue, passing over only those whose bids are filled, and each starts with its
  full time. Nobody else can end her turn until that time is up or she's inactive. The exceptions are
  a withdrawal, and closing, which is possible only from 24 hours before the week's first trip.
- Checked on every write: the queue is saved in that order and stays so, and a withdrawal drops
  every pick and bid.
- Only tested: that closing marks turns as missed, and the reasons that a refused driver is given.

**A bid is run in its driver's place**
- Proved: a bid is run only once every turn ahead of hers is over, and never after her own is. It's
  run again only at her request.
- Checked on every write: no bid is left waiting once its turn has begun.
- Only tested: that when one request runs several bids, the senior's gets its duties first.

**A bid gives only what she asked for**
- Proved: when a bid is filled, she gets every duty that it found. Each matches one of her choices,
  and they number from her minimum to her maximum. The function that runs bids gives out no other
  duty, so a short bid gives none. No new bid is saved with an `ends_by` before its `starts_from`.
- Only tested: that each choice finds its best match and no more, and that a bid is filled whenever
  it should be.

**A bid is its driver's alone**
- Proved: only she can save or change it, and only during picking. Nobody else can remove it, except
  by withdrawing the week.
- Only tested: that no other account can learn a waiting bid's choices, and that it's still run after
  her password is reset. The administrator can reset it, and so sign in as her.

**A roster doesn't change under its drivers**
- Proved: while a week is final, its blocks, duties and drivers don't change. In any week, a duty
  can't be changed or deleted and still have a driver.
- Only tested: that editing a duty that has a driver is refused, and doesn't just take her off it.
- Not promised: that she keeps a pick. Once picking is over, a scheduler can take her off it,
  reopening the week if it's final.

**A copy brings the whole day, or changes nothing**
- Proved: if the function that copies a day succeeds, the date has exactly the blocks, cuts and
  duties of `from`. None of those duties has a driver, and today's rules allow each. Otherwise it
  changes nothing. It never changes another date, a block or duty that was already there, or any
  driver, record, bid or stage.
- Checked on every copy: a date with no blocks has no duties or drivers left on it. The proof relies
  on that.
- Only tested: that a legal copy is accepted, the order of the refusals, and the counts in the reply.

**What's legal is accepted**
- Proved: the functions for picking, assigning, finalizing, withdrawing and closing succeed exactly
  when the request is legal. A pick or an assignment then gives her the duties, and finalizing makes
  the week final. Closing keeps every pick, adds only those of filled bids, and goes on to `assigning`.
- Only tested: that the checks on every write then let the change be saved. src/roster_model.tests
  compares the whole server with a plain model.

**A week that breaks the rules is refused with reasons**
- Proved: the function that cuts a list of reasons keeps the first 50,000, and gives `more` just if
  there were others. The searches for faulty duties and for a roster's problems stop early, but never
  come back empty if there's a fault.
- Only tested: that the search stops no sooner than that, the reasons' order, and that they fit in a
  request's time and memory.

**Roles**
- Nothing is proved.
- Checked on every write: who may change the rules, the drivers, the schedule and a week.
- Only tested: who may manage accounts, who may read what, and that a driver learns nothing of a
  draft's duties.

These gaps are shared:
- Where a proof is about one function, it's only tested that the route hands it what was sent, such
  as `absent` or a copy's two dates.
- The proofs trust the store, and say nothing of a request that panics, which saves nothing.
- A duty is judged by the rules and the time zone as they are when it's given out, or its week is
  finalized. Newer ones can make a final roster illegal, and only its list of problems shows that.
- The time zone data is trusted, and is tested on clock changes in six zones. The proofs about giving
  out duties and finalizing suppose that the zone is within a day of UTC, which is tested for every
  zone until 2100. Whether a driver may work a duty is also checked on every write that gives her one.

Races, crashes and disk faults are tested in simulation. test/whole_week.py runs two weeks through
the built program. It fills the first again by bids, and relieves every driver in the second.
slow/largest_week.sh makes each the largest: 168,000 trips, 21,000 duties and 10,000 drivers. On four
cores, the request that ran all 10,000 bids took 2.7 s. The next slowest, finalizing, took 0.5 s, and
the server used about 670 MB. Every week is kept in memory with its bids, and each record has a copy
of its duty, so allow for that.

test/many_faults.py has new rules fault every duty of such a week in 30 ways, and then makes the
reasons as long as they can be, which is a reply of about 200 MB. No refusal took over 0.5 s.

test/many_bids.py has a pass, a skip and a closing each run 1,000 bids, which took 0.2 s, and
slow/most_bids.sh makes that 9,999, which took 1 s. Both also close picking on bids that are built
to be slow, and 9,999 of those took 13 s. Such a request is allowed ten minutes. Reads go on
meanwhile, but other writes wait.

test/largest_day.py copies days of 25,000 trips and 3,000 duties. With 3,000 blocks that took 0.4 s,
and with 25,000 it took 0.7 s. With 50 blocks that are cut after every trip it took 5 s, and other
writes wait meanwhile.

test/old_data.py opens data that an earlier build saved, with repeated cuts and a bid whose times are
out of order.

The decisions are in src/blocks.stet, duties.stet, shifts.stet, coverage.stet, seniority.stet,
giving.stet, finalizing.stet, offers.stet and turns.stet. src/state.stet and state_rules.stet have the stored data,
and the rules that every write has to pass.
