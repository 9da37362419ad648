// What stands in the way of a week's roster, under today's rules.
part of state

// Duties were workable when they were saved, but the rules may have changed since.
pub fn State.unworkable_duties(self, week: Date) -> List<Reason> {
  (limits, points) = (@current_law(), @current_network())
  var found = List<Reason>()
  for date in calendar.days_of(week) {
    for row in @duties.all().under(date) {
      found.append(reasons.about(row.key(), row.value().problems(limits, points)))
    }
  }

  found
}
