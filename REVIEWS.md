# Reviews

## 2027-01-07, at 449f4f7
One small bug, which needs odd input. Nothing else broke a rule in SPEC.md, README.md or NOTES.md.

### What was tried
All of it ran against the built program.
- About 120,000 random steps, compared with a model written for this review: edits, copies, picks,
  bids, records, finalizing, new rules and kills. They used six time zones, four changes of the
  clocks, the week that's under way and the year 8999. No answer differed.
- Odd names, times, dates, ids and JSON, and 34 kinds of request as a stranger, a driver and a
  scheduler. Old tokens after a reset or a suspension. Idempotency keys, across a restart and
  between two accounts.
- Four copies to one date at once, and picks racing a bid, 60 times each.
- Days of 25,000 trips, 10,000 drivers, six large copies at once, and a kill or SIGTERM during one.
- Data saved by the build at 9389bf1, a full memory, and README.md's week from start to finish.

### Bug: a day that's within the limits can't be copied if its cuts are repeated
- **Input:** load 1,400 blocks on 2027-03-08, each with two trips, of which the first has an id of
  100 bytes. Have each block's `cut_after` list that id 500 times. Each gets 200, and reads back as
  two pieces. Then `POST /days/2027-03-09/copy` with `{"from":"2027-03-08"}`.
- **Right answer:** 200, with `blocks` 1400, unless the blocks are refused when they're loaded. The
  day has 2,800 trips, and the ticket says that the largest day that the limits allow can be copied.
  None of README.md's five refusals applies.
- **What it did:** 413 `too_large`, "a change can write at most 67108864 bytes". Nothing was saved.
  With each cut listed once, the same day is copied in 0.02 s. Only a faulty client would send this.

### For the owner to decide
README.md or NOTES.md allows each of these. They were tried, and could hurt someone. Worst first.
1. **Should a different duty of the same name wipe out a driver's record?** Ann is taken off `x`
   (06:00 to 10:30) at 09:04. The scheduler changes `x` to the bus's next piece, 10:30 to 15:00. Ann
   is listed as a candidate, and giving it to her gets 200. Her morning no longer counts, though
   the two pieces as one duty get 422 for 540 minutes without a break. The week can then be
   withdrawn, too. A copy can set this up, by bringing a duty of the same name to a date that has
   only records. There it let her have a duty five hours after a night that she had worked.
2. **Are times past midnight read as the timetable means them when the clocks change?** In London,
   Ann picked a duty that ends at 26:30 on Saturday 2027-10-30, and one at 12:30 on Sunday. That's
   11 hours' rest, since 26:30 is then 01:30 on the wall. If her bus really comes in at 02:30, she
   has 10. A copy brings ordinary times to such a night with no warning.
3. **Should anyone be told when a final roster stops being legal or covered?** After the least rest
   was raised, or a driver was made inactive, the week still read `final`, with the same drivers.
   Only the list of problems shows it, which a scheduler has to ask for and a driver can't read.
4. **Should getting back to the depot come out of rest?** A duty that ends at the market at 21:00
   and one that leaves the depot at 08:00 pass as 11 hours' rest, though the journey takes 20 minutes.
5. **Should a departed administrator keep their access?** A second one gets 403 on shutting out the
   first, who can still reset any driver's password, and so pick or bid as her.
6. **How are old weeks to be cleared?** With `STET_MEMORY=256M`, about 1,570 copies of a day of 75
   duties and 900 trips filled the server. Copies then got 507, and so did a pick after a restart.
7. **Should new rules stop the past from being recorded?** Once the driving limit was lowered,
   yesterday's duty couldn't be given to any driver, so its week can't be finalized as it was
   driven. Nor could such a day be copied, which is the open question in NOTES.md.
8. **Should `absent=true` or a new time zone be able to undo work?** The first was accepted for a
   duty that was over. Changing from London to New York made a finished duty not yet begun, and its
   week could then be withdrawn.
9. **May a scheduler hand a senior's pick to a junior?** It's accepted once picking is over, and the
   duty's `source` then reads `assigned`, with no trace of the pick.

Two limits on size are unlikely to matter. Publishing the largest week got 413 and no reasons when
every duty broke dozens of rules, as README.md says. And a block of 500 trips between stops with
Greek names of 90 bytes got 413 when its JSON used `\u` escapes, but 200 as UTF-8. No page gives
the limit on a request's body, which is 256 KiB.
