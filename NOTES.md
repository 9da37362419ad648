# Notes

## Open questions
SPEC.md is a brief, so these were decided without the owner. Each is worth confirming.

- **Is a layover a break?** Here it isn't: a driver is with the bus from a piece's first departure
  to its last arrival, and all of that counts as driving. Only a gap between pieces can be a break.
- **When does rest begin?** At a duty's last arrival, and it ends at the next duty's first
  departure. Nothing is allowed for signing on or for getting back to where the duty began.
- **Who goes first of two drivers who have served equally long?** The one with the lower badge
  number.
- **Which rules apply if the administrator changes them partway through a week?** The newest, to
  everything that's done from then on. A roster that's already final stays as it is.

## What must always hold
1. A week is never finalized unless every trip has exactly one driver.
2. No duty is accepted that lacks my breaks, or has me drive longer than the law allows. Time that I
   spend travelling is never counted as a break.
3. No duty is accepted that leaves me too little time to reach my next bus.
4. Nobody picks out of turn, and turns go to the longest-serving first.
5. I'm never given a duty that cuts my overnight rest short, even if work runs past midnight, into
   another week or across a change of the clocks.
6. A final roster doesn't change under me, unless a scheduler openly reopens the week.
7. Only the administrator sets the rules and seniority, and only schedulers change the schedule.
