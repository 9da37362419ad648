// Who may do what. A route's first parameter names the least role that may call it, and each role
// includes those below it.
import error
import server/http
import server/verbs
import ./weeks { Stage }

pub table Role  | rank: Int {
  driver        | 0
  scheduler     | 1
  administrator | 2
}

pub type Employee = http.SignedIn<Text>
pub type Scheduler = verbs.HasRole<Text, 1>
pub type Administrator = http.Staff<Text>  // main sets `staff_role` to the administrator's rank.

// Drivers see a week's duties only once it's published.
pub fn check_may_see(caller: Employee, stage: Stage) {
  if stage is :draft and caller.role < Role.scheduler.rank {
    fail error.forbidden("that week hasn't been published", code: "not_published")
  }
}
