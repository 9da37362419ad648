# Notes

## Open questions
None.

## What must always hold
"I" is any driver.
1. A week is never finalized unless every trip has exactly one driver.
2. No duty is accepted that lacks my breaks, has me drive longer than the law allows, or leaves me
   too little time to reach my next bus. Time that I spend travelling is never counted as a break.
3. I'm never given a duty that cuts my overnight rest short, even if work runs past midnight, into
   another week or across a change of the clocks.
4. Work that I've begun counts toward my rest and driving limits, whoever takes it over, unless a
   scheduler says that I was absent, or gives me that duty again with the same first departure.
5. Nobody picks out of turn, in person or by a bid, and turns go to the longest-serving first. So my
   bid is run after every senior's turn is over, and before any junior gets a duty.
6. Nobody picks a duty that has begun.
7. Picking is never closed on me while the week's first trip is more than 24 hours away, and from
   then on a scheduler can always close it.
8. A bid gives me only duties that I asked for and could have picked myself: from my minimum to my
   maximum, or none.
9. My bids are mine alone. No other account, whatever its role, can read my choices or bid for me,
   and resetting my password doesn't cost me a bid.
10. A final roster doesn't change under me, unless a scheduler openly reopens the week.
11. Only the administrator sets the rules and seniority, and only schedulers change the schedule.
12. A copy brings the whole day or changes nothing, and never brings a day that today's rules or
    relief points forbid. It doesn't change the day that it came from, or give anyone a duty.
13. A week that breaks the rules is refused with reasons, however many there are.

## Other rules
These are the ones that neither SPEC.md nor README.md gives.

Times
- As in GTFS, a date's times count from twelve hours before its noon in the rules' time zone, and a
  difference between two of them is real elapsed time. So if the clocks go forward at 01:00 on
  Sunday, Saturday's 26:00 is 03:00 on the wall.
- Every limit may be met exactly.
- Rest begins at a duty's last arrival, and ends at the next duty's first departure. Nothing is
  allowed for signing on, or for getting back to where the duty began.
- A duty belongs to its date's week, even where it runs past Sunday midnight. Weekly driving is added
  up from Monday to Sunday, and not over any seven days. There's no weekly rest.
- The newest rules apply at once, even partway through a week. Their time zone places every duty and
  record, so a new one can make a duty that had begun not yet begun.
- A week in the past can be edited like any other, but for picking its duties and withdrawing it.

Blocks and duties
- Each of a block's trips leaves from where the last one ended, so an empty run is loaded as a trip.
  A block is cut only between trips.
- A duty's pieces all come from its own date's blocks.
- Loading a block again replaces its cuts too. It's refused if that changes a piece that's in a duty.
- A repeated cut counts once, and gets one reason if it's bad.
- A travel time is for one direction. Without one, a duty that needs that journey is rejected.
- A layover isn't a break. A driver is with the bus from a piece's first departure to its last
  arrival, and all of that counts as driving.
- A break is a gap between pieces, less the travel, if what's left is at least `min_break_minutes`.
  Travel isn't driving either, but it counts toward the duty's length.

Copying a day
- Every block and duty is judged as if it were sent today, even a block that's in no duty. The
  reasons have the `date` of `from`, and each names its `duty`, or its block in the `message`.
- Blocks without duties can be copied before the administrator has supplied the rules.
- A date that has only records counts as empty.

Picking
- A week can be published with trips that are in no duty yet, but not with no duties, with no active
  driver, or with a duty that the rules now forbid.
- Of two drivers who have served equally long, the one with the lower badge number goes first.
- The queue is fixed when the week is published. A driver who joins or is reinstated later has no
  turn, but can be given leftovers. `serving_since` only sets the order, and isn't a start date.
- A rejected pick takes nothing and keeps the turn. It gets `duty_has_begun` once for each free duty
  that has begun, after its other reasons. One that has a driver gets only `duty_taken`.
- A driver who is no longer active can be skipped at once.
- A week that's refused a withdrawal has each begun duty named once, however many drivers it has had.

Bids
- A driver may bid for as long as she may pick, so also after her time is up, until she's skipped.
- A bid's form is checked first (400), and then the stage and her turn (409), that its dates are in
  the week (400) and its names (422, with a reason for each such choice). `DELETE` gets its 409
  before its 404.
- A bid that can't be filled is still accepted, as when it names a duty that's taken, has times that
  are in order but that nothing meets, or has fewer choices than its minimum. A choice's `null` field
  counts as left out.
- A bid is judged by the rules, the clock and her other duties when it's run, and not when it's left.
  It finds nothing if she's inactive by then.
- A short bid isn't run again unless she sends it again, even by closing. It still reads `short`
  after she has picked or been skipped. `has_bid` is true whatever a bid's status.

Afterward
- A scheduler may give a duty to any driver who may work it, whatever her seniority, and may add
  duties that nobody was offered. There's no second round of picking, unless the week is withdrawn.
- Taking a driver off doesn't name her, so it takes off whoever has the duty by then.
- A duty that's over isn't judged again by finalizing, though its trips still need a driver.
- A date's `trips_not_covered` is one reason, and its `trips` are always listed in full.
- A driver who is made inactive can't log in, and keeps her duties until a scheduler moves them.

Records
- A record counts against its driver's other duties, but is never itself a problem of the roster.
- `absent=true` is only about the duty's present driver, and leaves others' records alone. To undo a
  record that was left by mistake, give her a duty of its name and first departure, and take her off
  as absent.
- A record stays whole while its driver can't be given that duty again, as when she's inactive or
  newer rules forbid it.

Accounts
- Starting with a new `ADMIN_NAME` adds an administrator, but none can shut out another or reset
  their password. So one who leaves hands over the account, and its password is changed.
- The service sends no mail, so the administrator sets each first password and resets forgotten ones.
