// Who may do what. A route's first parameter names the least role that may call it, and each role
// includes those below it.
import server/http
import server/verbs

pub table Role  | rank: Int {
  driver        | 0
  scheduler     | 1
  administrator | 2
}

pub type Employee = http.SignedIn<Text>
pub type Scheduler = verbs.HasRole<Text, 1>
pub type Administrator = http.Staff<Text>  // main sets `staff_role` to the administrator's rank.
