// Drivers, and the order in which they pick.
import time

pub type Badge = Int where 1 <= it <= 999_999_999

// A driver who isn't active has left or is suspended, and can't be given work.
pub data Driver { name: Text, badge: Badge, serving_since: time.Date, is_active: Bool = true }

pub data Ranked { id: Text, driver: Driver }

pub spec fn may_go_before(a: Driver, b: Driver) -> Bool {
  (since_a, since_b) = (a.serving_since.day_number(), b.serving_since.day_number())
  since_a < since_b or (since_a == since_b and a.badge <= b.badge)
}

pub spec fn is_in_order(drivers: [Ranked]) -> Bool {
  every later in 0..drivers.size {
    every earlier in 0..later {
      may_go_before(drivers[earlier].driver, drivers[later].driver)
    }
  }
}

// Puts the longest-serving first. Badges are unique, so they settle any tie.
pub fn in_order(drivers: [Ranked]) -> List<Ranked> {
  claim is_permutation(result, drivers)
  claim is_in_order(result)

  drivers.sorted_by(each => (each.driver.serving_since.day_number(), each.driver.badge))
}
