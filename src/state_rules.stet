// The rules that every change has to pass. Routes refuse a bad request themselves, with reasons, so
// these are for the day that a route has a bug.
part of state

fn guard_roles(before: State, after: State, edit tx: Tx) {
  keeps_settings = after.law.all_changes(before.law, (_, _, _) => false)
    and after.network.all_changes(before.network, (_, _, _) => false)
    and after.drivers.all_changes(before.drivers, (_, _, _) => false)
  tx.guard_rule(
    "only the administrator changes the settings and seniority",
    tx.role >= Role.administrator.rank or keeps_settings,
  )

  only_picks =
    after.assignments.all_changes(before.assignments, (_, _, now) => now?.source == :picked)
  keeps_schedule = only_picks
    and after.blocks.all_changes(before.blocks, (_, _, _) => false)
    and after.duties.all_changes(before.duties, (_, _, _) => false)
  tx.guard_rule(
    "only a scheduler changes the schedule or assigns duties",
    tx.role >= Role.scheduler.rank or keeps_schedule,
  )

  ends_own_turn = after.stages.all_changes(before.stages, (week, was, now) => {
    was is some(:picking(turn))
      and turn.driver == tx.user_id
      and now is some(next)
      and (next is :picking(_) or after.leaves_no_turn(week, turn))
  })

  tx.guard_rule(
    "only a scheduler moves a week on, apart from a driver who ends their own turn",
    tx.role >= Role.scheduler.rank or ends_own_turn,
  )

  marks_own_place = after.queue.all_changes(before.queue, ((week, position), was, now) => {
    is_by_bid =
      was?.outcome == :waiting and now?.outcome == :picked and after.is_filled_at(week, position)
    is_by_bid or (was?.driver == tx.user_id and now?.driver == tx.user_id)
  })

  tx.guard_rule(
    "only a scheduler changes another's place in the queue",
    tx.role >= Role.scheduler.rank or marks_own_place,
  )
}

// The index of trips only keeps an id out of a second block, and not from coming twice in one.
fn guard_blocks(before: State, after: State, edit tx: Tx) {
  can_be_run = after.blocks.all_changes(before.blocks, (_, _, now) => {
    block = now else return true
    after.network.get(current) is some(points) and block.problems(points).is_empty()
  })

  tx.guard_rule("a block can be run when it's saved", can_be_run)
}

fn guard_duties(before: State, after: State, edit tx: Tx) {
  are_workable = after.duties.all_changes(before.duties, (_, _, now) => {
    duty = now else return true
    after.is_workable(duty)
  })

  tx.guard_rule("a duty is workable when it's saved", are_workable)

  // A duty has its own copy of each piece, which an edit on either side could make stale.
  use_real_pieces = after.duties.all_changes(before.duties, ((date, _), _, now) => {
    duty = now else return true
    duty.pieces.all(piece => after.find_piece(date, piece.id()) == piece)
  })

  keep_used_pieces = after.blocks.all_changes(before.blocks, ((date, name), was, now) => {
    old_block = was else return true
    kept = now?.pieces(name) else []
    old_block.pieces(name).all(piece => kept.has(piece) or not after.is_in_a_duty(date, piece))
  })

  tx.guard_rule("a duty's pieces are those of the blocks", use_real_pieces and keep_used_pieces)
}

fn State.is_in_a_duty(self, date: Date, piece: Piece) -> Bool {
  @duties
    .all_with_key(it => it.trip, (date, piece.id()))
    .values()
    .any(duty => duty.pieces.has(piece))
}

fn State.is_workable(self, duty: Duty) -> Bool {
  @law.get(current) is some(limits)
    and @network.get(current) is some(points)
    and duty.problems(limits, points).is_empty()
}

fn changes_only_editable_weeks(before: State, after: State) -> Bool {
  after.blocks.all_changes(before.blocks, ((date, _), _, _) => before.is_editable(date))
    and after.duties.all_changes(before.duties, ((date, _), _, _) => before.is_editable(date))
}

fn keeps_duties_that_have_drivers(before: State, after: State) -> Bool {
  after.duties.all_changes(before.duties, (key, _, _) => not after.assignments.has(key))
}

fn keeps_records(before: State, after: State) -> Bool {
  after.records.all_changes(before.records, ((date, name, driver), was, now) => {
    key = (date, name)
    (had, has) = (before.is_driver_of(driver, key), after.is_driver_of(driver, key))
    before.stages.get(date.monday()) is some(:assigning)
      and if now is none {
        has and not had and after.duties.get(key)?.starts() == was?.starts()
      } else {
        had and not has and now == before.duties.get(key)
      }
  })
}

fn changes_only_own_bids(before: State, after: State, tx: Tx) -> Bool {
  after.bids.all_changes(before.bids, ((week, driver), _, now) => {
    is_withdrawn = now is none and not after.stages.has(week)
    is_withdrawn or (driver == tx.user_id and before.stages.get(week) is some(:picking(_)))
  })
}

// This isn't in the type of a Bid, since some were saved without it.
fn keeps_bids_times_in_order(before: State, after: State) -> Bool {
  after.bids.all_changes(before.bids, (_, _, now) => {
    bid = now else return true
    bid.choices.all(choice => {
      earliest = choice.starts_from else return true
      latest = choice.ends_by else return true
      earliest.minutes <= latest.minutes
    })
  })
}

fn gives_duties_in_turn(before: State, after: State, tx: Tx) -> Bool {
  after.assignments.all_changes(before.assignments, ((date, name), was, now) => {
    is_withdrawn = now is none and not after.stages.has(date.monday())
    match before.stages.get(date.monday()) else :draft {
      :picking(turn) => {
        is_own_pick = now?.driver == turn.driver and turn.driver == tx.user_id
        is_by_bid = now is some(given) and is_won_by_bid(before, after, given.driver, (date, name))
        is_withdrawn or (was is none and (is_own_pick or is_by_bid))
      }
      :assigning => now?.source != :picked
      :draft | :final => false
    }
  })
}

// Whether this change fills the driver's bid with that duty, and ends her turn.
fn is_won_by_bid(before: State, after: State, driver: Str, key: DayKey) -> Bool {
  week = key.0.monday()
  run = after.bid_runs.get((week, driver)) else return false
  run.is_filled
    and run.found.has(key)
    and after.queue.get((week, run.position))?.driver == driver
    and not before.stage(week).is_past(run.position)
    and after.stage(week).is_past(run.position)
}

// Only a driver who sends her bid again can have it run again.
fn runs_bids_in_turn(before: State, after: State, tx: Tx) -> Bool {
  after.bid_runs.all_changes(before.bid_runs, ((week, driver), was, now) => {
    run = now else return driver == tx.user_id or not after.stages.has(week)
    (was is none or driver == tx.user_id)
      and after.bids.has((week, driver))
      and after.queue.get((week, run.position))?.driver == driver
      and not before.stage(week).is_past(run.position)
      and after.stage(week).is_past(run.position - 1)
  })
}

fn moves_stages_in_order(before: State, after: State, tx: Tx) -> Bool {
  after.stages.all_changes(
    before.stages,
    (week, was, now) => match (was else :draft, now else :draft) {
      (:draft, :picking(first)) =>
        first.position == 0 and first.began_at == tx.now and after.is_queued(week, first)
      (:picking(turn), :picking(next)) => {
        before.may_end(turn, tx)
          and turn.position < next.position <= after.first_unfilled(week, turn.position + 1)
          and next.began_at == tx.now
          and next.minutes == turn.minutes
          and after.is_queued(week, next)
      }
      (:picking(turn), :assigning) => {
        (before.may_end(turn, tx) and after.leaves_no_turn(week, turn))
          or before.may_close_picking(week, tx.now)
      }
      // The other rules know a draft by its having no row.
      (:picking(_) | :assigning, :draft) => now is none
      (:assigning, :final) | (:final, :assigning) => true
      else => false
    },
  )
}

fn State.is_queued(self, week: Date, turn: weeks.Turn) -> Bool {
  @queue.get((week, turn.position))?.driver == turn.driver
}

pub fn State.is_filled_at(self, week: Date, position: Int) -> Bool {
  place = @queue.get((week, position)) else return false
  @bid_runs.get((week, place.driver))?.is_filled == true
}

// The first position from `start` on that has no filled bid. It may be just past the queue's end.
fn State.first_unfilled(self, week: Date, start: Int) -> Int {
  claim result >= start and not @is_filled_at(week, result)
  claim every passed in start..result { @is_filled_at(week, passed) }

  var position = start
  while @is_filled_at(week, position) { position += 1 }
  position
}

// Whether everyone who comes after this turn has a filled bid.
fn State.leaves_no_turn(self, week: Date, turn: weeks.Turn) -> Bool {
  not @queue.has((week, @first_unfilled(week, turn.position + 1)))
}

// Only its driver can end a turn, until their time is up or they've left.
fn State.may_end(self, turn: weeks.Turn, tx: Tx) -> Bool {
  is_forfeit =
    tx.now - turn.began_at >= 1m * turn.minutes or @drivers.get(turn.driver)?.is_active != true
  turn.driver == tx.user_id or is_forfeit
}

fn guard_assignments(before: State, after: State, edit tx: Tx) {
  are_active = after.assignments.all_changes(before.assignments, (_, _, now) => {
    assignment = now else return true
    after.drivers.get(assignment.driver) is some(driver) and driver.is_active
  })

  tx.guard_rule("a duty goes only to an active driver", are_active)

  are_allowed = after.assignments.all_changes(before.assignments, (key, _, now) => {
    now is none or (after.duties.get(key) is some(duty) and after.is_workable(duty))
  })

  tx.guard_rule("a duty is given out only if today's rules allow it", are_allowed)

  are_legal = after.assignments.all_changes(before.assignments, (key, _, now) => {
    assignment = now else return true
    if not after.duties.has(key) { return false }
    limits = after.law.get(current) else return false
    held = after.shifts_around(assignment.driver, key.0.monday(), [], limits.local_zone())
    shift = held.first_where(each => (each.date, each.duty) == key) else return false
    shift.problems(held.filter(each => each != shift), limits).is_empty()
  })

  tx.guard_rule("a duty leaves its driver their rest", are_legal)
}

fn guard_stages(before: State, after: State, edit tx: Tx) {
  is_by_seniority = after.stages.all_changes(before.stages, (week, was, _) => {
    was is not none or after.is_queued_by_seniority(week)
  })

  tx.guard_rule("a week is published with its drivers in order of seniority", is_by_seniority)

  keeps_queue = after.queue.all_changes(before.queue, ((week, _), was, now) => {
    was?.driver == now?.driver or not before.stages.has(week) or not after.stages.has(week)
  })

  tx.guard_rule("a published queue keeps its order", keeps_queue)

  // A pick that outlived a withdrawal would be ahead of every turn in the next round.
  drops_picks = after.stages.all_changes(before.stages, (week, _, now) => {
    now is not none or calendar.days_of(week).all(date => after.assignments.count_under(date) == 0)
  })

  tx.guard_rule("a withdrawn week has no drivers", drops_picks)

  drops_bids = after.stages.all_changes(before.stages, (week, _, now) => {
    now is not none or after.bids.count_under(week) + after.bid_runs.count_under(week) == 0
  })

  tx.guard_rule("a withdrawn week has no bids", drops_bids)

  is_covered = after.stages.all_changes(before.stages, (week, _, now) => {
    now is not some(:final) or calendar.days_of(week).all(date => after.drives_every_trip(date))
  })

  tx.guard_rule("every trip of a final roster has a driver", is_covered)
}

// With the rule that turns follow the queue, this keeps a junior from going ahead of a bid.
fn guard_bids(before: State, after: State, edit tx: Tx) {
  are_run = after.stages.all_changes(before.stages, (week, _, _) => after.has_no_bid_to_run(week))
    and after.bids.all_changes(before.bids, ((week, _), _, _) => after.has_no_bid_to_run(week))
    and after.bid_runs.all_changes(
      before.bid_runs,
      ((week, _), _, _) => after.has_no_bid_to_run(week),
    )
  tx.guard_rule("no bid is left waiting once its turn has begun", are_run)
}

fn State.has_no_bid_to_run(self, week: Date) -> Bool {
  if @stage(week) is :picking(turn) { return @waiting_bid(week, turn.driver) is none }
  @bids.count_under(week) == @bid_runs.count_under(week)
}

// This sorts nothing, and shares nothing with `picking_order`. Each driver is strictly junior to
// the one before, so none comes twice, and the count then shows that none is left out.
fn State.is_queued_by_seniority(self, week: Date) -> Bool {
  active = @drivers.all().values().count(driver => driver.is_active)
  var ahead: (Date, Int)? = none
  for position in 0..active {
    place = @queue.get((week, position)) else return false
    driver = @drivers.get(place.driver) else return false
    rank: (Date, Int) = (driver.serving_since, driver.badge)
    if not driver.is_active or (ahead is some(senior) and rank <= senior) { return false }
    ahead = rank
  }

  @queue.count_under(week) == active
}

// This goes by the index, and shares nothing with `roster_problems`. The index is unique, so a trip
// can't have a second driver.
fn State.drives_every_trip(self, date: Date) -> Bool {
  @blocks.all().under(date).values().all(block => block.trips.all(trip => {
    @duty_with_trip(date, trip.id) is some(name) and @assignments.has((date, name))
  }))
}

fn State.is_editable(self, date: Date) -> Bool {
  @stages.get(date.monday()) is none | some(:draft | :assigning)
}

// A request may break these, so each has a message, which is sent with a 409. They keep the work
// of checking a whole week within what one change may take.
fn guard_quotas(before: State, after: State, edit tx: Tx) {
  trips_fit = after.blocks.all_changes(before.blocks, ((date, _), _, _) => {
    after.blocks.sum_by(it => it.trips_on, date) <= 25_000
  })

  tx.guard_rule("trips fit", trips_fit, message: "A day can have at most 25,000 trips.")

  duties_fit = after.duties.all_changes(before.duties, ((date, _), _, _) => {
    after.duties.count_under(date) <= 3_000
  })

  tx.guard_rule("duties fit", duties_fit, message: "A day can have at most 3,000 duties.")

  drivers_fit = after.drivers.size() <= 10_000
  tx.guard_rule("drivers fit", drivers_fit, message: "There can be at most 10,000 drivers.")
}
