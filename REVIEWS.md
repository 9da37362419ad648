# Reviews
Nothing below is still open. The bug is fixed, and so are the first review's question 1, its limit on
reasons, and the second's questions 2 and 3. For the rest, the owner has confirmed what the service
does.

## 2027-01-07, at 449f4f7
One small bug, which needs odd input. Nothing else broke a rule in SPEC.md, README.md or NOTES.md.

### What was tried
All of it ran against the built program.
- About 120,000 random steps, compared with a model written for this review: edits, copies, picks,
  bids, records, finalizing, new rules and kills. They used six time zones, four changes of the
  clocks, the week that's under way and the year 8999. No answer differed.
- Odd names, times, dates, ids and JSON, and 34 kinds of request as a stranger, a driver and a
  scheduler. Old tokens after a reset or a suspension. Idempotency keys, across a restart and
  between two accounts.
- Four copies to one date at once, and picks racing a bid, 60 times each.
- Days of 25,000 trips, 10,000 drivers, six large copies at once, and a kill or SIGTERM during one.
- Data saved by the build at 9389bf1, a full memory, and README.md's week from start to finish.

### Bug: a day that's within the limits can't be copied if its cuts are repeated
- **Input:** load 1,400 blocks on 2027-03-08, each with two trips, of which the first has an id of
  100 bytes. Have each block's `cut_after` list that id 500 times. Each gets 200, and reads back as
  two pieces. Then `POST /days/2027-03-09/copy` with `{"from":"2027-03-08"}`.
- **Right answer:** 200, with `blocks` 1400, unless the blocks are refused when they're loaded. The
  day has 2,800 trips, and the ticket says that the largest day that the limits allow can be copied.
  None of README.md's five refusals applies.
- **What it did:** 413 `too_large`, "a change can write at most 67108864 bytes". Nothing was saved.
  With each cut listed once, the same day is copied in 0.02 s. Only a faulty client would send this.

### For the owner to decide
README.md or NOTES.md allows each of these. They were tried, and could hurt someone. Worst first.
1. **Should a different duty of the same name wipe out a driver's record?** Ann is taken off `x`
   (06:00 to 10:30) at 09:04. The scheduler changes `x` to the bus's next piece, 10:30 to 15:00. Ann
   is listed as a candidate, and giving it to her gets 200. Her morning no longer counts, though
   the two pieces as one duty get 422 for 540 minutes without a break. The week can then be
   withdrawn, too. A copy can set this up, by bringing a duty of the same name to a date that has
   only records. There it let her have a duty five hours after a night that she had worked.
2. **Are times past midnight read as the timetable means them when the clocks change?** In London,
   Ann picked a duty that ends at 26:30 on Saturday 2027-10-30, and one at 12:30 on Sunday. That's
   11 hours' rest, since 26:30 is then 01:30 on the wall. If her bus really comes in at 02:30, she
   has 10. A copy brings ordinary times to such a night with no warning.
3. **Should anyone be told when a final roster stops being legal or covered?** After the least rest
   was raised, or a driver was made inactive, the week still read `final`, with the same drivers.
   Only the list of problems shows it, which a scheduler has to ask for and a driver can't read.
4. **Should getting back to the depot come out of rest?** A duty that ends at the market at 21:00
   and one that leaves the depot at 08:00 pass as 11 hours' rest, though the journey takes 20 minutes.
5. **Should a departed administrator keep their access?** A second one gets 403 on shutting out the
   first, who can still reset any driver's password, and so pick or bid as her.
6. **How are old weeks to be cleared?** With `STET_MEMORY=256M`, about 1,570 copies of a day of 75
   duties and 900 trips filled the server. Copies then got 507, and so did a pick after a restart.
7. **Should new rules stop the past from being recorded?** Once the driving limit was lowered,
   yesterday's duty couldn't be given to any driver, so its week can't be finalized as it was
   driven. Nor could such a day be copied, which is the open question in NOTES.md.
8. **Should `absent=true` or a new time zone be able to undo work?** The first was accepted for a
   duty that was over. Changing from London to New York made a finished duty not yet begun, and its
   week could then be withdrawn.
9. **May a scheduler hand a senior's pick to a junior?** It's accepted once picking is over, and the
   duty's `source` then reads `assigned`, with no trace of the pick.

Two limits on size are unlikely to matter. Publishing the largest week got 413 and no reasons when
every duty broke dozens of rules, as README.md says. And a block of 500 trips between stops with
Greek names of 90 bytes got 413 when its JSON used `\u` escapes, but 200 as UTF-8. No page gives
the limit on a request's body, which is 256 KiB.

## 2027-01-07, at b7540d3: a second look
No new bug. The code is the same as above, so that review's bug and nine questions are still open.

### What was tried
All of it ran against the built program, and is what the review above left out.
- Saved data that's cut short, has a bit flipped, lacks a file, is reached through a link, is opened
  twice, or is replaced while in use. A file that can't grow. Apart from the last question below,
  every write that had been acknowledged was kept, or the server refused to start.
- Data saved by the builds at 2c8d2e9, 368fe52 and 09d5b6e in the middle of picking, with a record
  and a bid where the build had them. Going back to each of those builds, and forward again.
- A whole week at every limit at once: 175,000 trips, 21,000 duties, 10,000 drivers, 9,999 bids of 30
  choices and the longest names, in two shapes. Kills and a SIGTERM while the bids ran, and a retry.
  Finalizing with 40 callers at once. No request took over 3.5 s.
- Five races, 50 times each: picks in two weeks that share a night, a pick against a withdrawal and
  against a suspension, publishing against an edit, and finalizing against two edits.
- The real clock: a turn that runs on through an outage, a bid whose best duty leaves while it waits,
  and a pick that waits behind a copy until its duty has left. 30 large and 365 ordinary copies from
  many callers at once.
- Time zones' names, NUL in trip ids, fields left out or given twice, the first and last weeks that
  are allowed, `ADMIN_NAME` set to a driver's name, and whether the log shows a refused bid.

### For the owner to decide
Each of these was seen, breaks no stated rule, and could hurt someone. Worst first.
1. **Should drivers get a day off?** Ann picked a duty on each of 21 days in a row. She also picked
   Wednesday to the next Friday at eight hours a day, which is 56 hours' driving in seven days under
   a weekly limit of 40. The rules have no weekly rest, and driving is added up by calendar week. A
   Sunday duty from 24:00 to 33:45 counts toward the old week, so she drove 49 hours in the new one.
2. **Should a bid that writes 02:00 for 26:00 be refused?** Bob bid for 0 to 5 of Monday's duties,
   with `starts_from` 18:00 and `ends_by` 02:00. That got 200. It was later `filled` with nothing,
   which ended his turn, and his junior got the duty from 22:00 to 25:10. A trip with the same slip
   is refused, with a hint.
3. **Should a trip that's in no duty let picking be closed?** A week was published with a trip that
   left in an hour and was in no duty, and its first duty three days off. Closing got 409
   `too_early`, and making a duty got 409 `wrong_stage`. So short of every turn ending in time, the bus
   could be covered only by withdrawing the week, which dropped Ann's pick. NOTES.md says "first
   duty", but README.md's "earliest departure" reads as if this trip would count.
4. **May a scheduler get round seniority altogether?** A week whose first duty was within a day was
   published and closed in the same second. Ann, the most senior, was marked `missed` with nearly all
   of her hour left. In any week, a duty that's added after picking can go to the most junior driver,
   without having been offered to anyone.
5. **Should a bid try a later match before it falls short?** Bob bid for two duties: any on Sunday,
   and any on Saturday. It found Sunday's 05:00, which ruled out Saturday's only duty, so it was
   `short`, and at closing he got nothing. His junior got Sunday's 12:00 and that Saturday duty.
6. **Should a driver who is reinstated get her place back?** Ann was inactive when a week was
   published, and active again before anyone had picked. She wasn't in its queue, and got 409. Only
   a withdrawal would put her there.
7. **Should taking a driver off name her?** Two people each meant to take Ann off a duty. The first
   did, and gave it to Bob. The second's `DELETE` then took Bob off, with the same 204. A skip names
   its driver to prevent just this.
8. **Should two more limits be lifted, or written down?** A block or duty can't be named `101/2`,
   even with `%2F` (400), though NOTES.md limits only a name's length. And the relief points have to
   fit in one request of 1 MB, so 200 with names of 20 bytes and a time for every pair got 413.
9. **How is the data to be backed up?** README.md doesn't say. If `state.1` is cut short after a
   clean stop, the server refuses to start. After a kill, it starts without the lost writes, such as
   a pick that had got 200, and only its log tells. That's the store's own way of recovering.
