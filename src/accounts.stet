// Accounts and drivers' seniority. Nobody signs up by themselves: the administrator adds them.
import error
import json { Json }
import time
import server/account
import server/http { Anyone, Created, NoLimit, Reply, Request, Response }
import server/members
import server/verbs { Verbs }
import ./access { Administrator, Employee, Role, Scheduler }
import ./seniority { Badge, Driver }
import ./state { State, database }

pub fn add_routes(edit router: http.Router<Text>) {
  router.write("POST /logout", log_out)
  router.read("GET /accounts", list_accounts)
  router.write("PUT /accounts/:id/active", set_active)
  router.read("GET /drivers", list_drivers)
  router.write("PUT /drivers/:id", set_seniority)

  // These hash a password, so they get a longer time limit.
  router.with(members.slow, group => {
    group.write("POST /login", log_in)
    group.write("POST /password", change_password)
    group.write("PUT /accounts/:id/password", reset_password)
    group.write("POST /schedulers", add_scheduler)
    group.write("POST /drivers", add_driver)
  })
}

// ## One's own account

// server/members limits this itself.
fn log_in(_: Anyone<NoLimit>, request: Request) -> Response {
  members.log_in_by_name(request, database)
}

fn log_out(caller: Employee, request: Request) -> Response {
  members.log_out(request, caller, database)
}

data PasswordChange is Json { old_password: account.Password, password: account.Password }

fn change_password(caller: Employee, request: Request, sent: PasswordChange) -> Response {
  members.new_password(request, caller, sent.old_password, sent.password, database, (_, member) => {
    member.to_response()
  })
}

// ## Other people's accounts

data Accounts is Json { accounts: List<AccountView> }
data AccountView is Json { id: Text, name: Text, role: Int, active: Bool }

fn list_accounts(_: Administrator) -> Accounts {
  accounts = database.members().list().items.map(member => {
    AccountView { id: member.id, name: member.name, role: member.role, active: not member.disabled }
  })

  Accounts { accounts }
}

data NewScheduler is Json { name: Text, password: Text }

fn add_scheduler(caller: Administrator, request: Request, new: NewScheduler) -> Response {
  password = members.hash_password(new.password, database)
  database.write(request, caller, (_, tx) => {
    member = members.add_account(edit tx, new.name, password, database)
    role = Role.scheduler.rank
    members.set_role(edit tx, member.id, role, members.as_staff(caller), database)
    Created(AccountView { id: member.id, name: member.name, role, active: true }).respond()
  })
}

data NewPassword is Json { password: Text }

fn reset_password(caller: Administrator, request: Request, id: Str, new: NewPassword) -> Response {
  password = members.hash_password(new.password, database)
  database.write(request, caller, (_, tx) => {
    members.set_password(edit tx, id, password, members.as_staff(caller), database)
    http.empty(204)
  })
}

data Activity is Json { active: Bool }

// Accounts are never deleted, since old rosters name their drivers.
fn set_active(caller: Administrator, request: Request, id: Str, sent: Activity) -> Response {
  database.write(request, caller, (state, tx) => {
    if sent.active {
      members.enable(edit tx, id, members.as_staff(caller), database)
    } else {
      members.disable(edit tx, id, members.as_staff(caller), database)
    }

    _ = state.drivers.update(id, driver => { driver.is_active = sent.active })
    http.empty(204)
  })
}

// ## Drivers

data Drivers is Json { drivers: List<DriverView> }
data DriverView { id: Text, name: Text, badge: Int, serving_since: time.Date, active: Bool }
DriverView is Json

fn view(id: Str, driver: Driver) -> DriverView {
  Driver { name, badge, serving_since, is_active } = driver
  DriverView { id, name, badge, serving_since, active: is_active }
}

fn list_drivers(_: Scheduler, request: Request) -> Drivers {
  database.read(request, state => {
    Drivers { drivers: state.drivers_by_seniority().map(each => view(each.id, each.driver)) }
  })
}

data NewDriver is Json { name: Text, password: Text, badge: Badge, serving_since: time.Date }

fn add_driver(caller: Administrator, request: Request, new: NewDriver) -> Response {
  password = members.hash_password(new.password, database)
  database.write(request, caller, (state, tx) => {
    member = members.add_account(edit tx, new.name, password, database)
    driver = Driver { name: member.name, badge: new.badge, serving_since: new.serving_since }
    save_driver(edit state, member.id, driver)
    Created(view(member.id, driver)).respond()
  })
}

data Seniority is Json { badge: Badge, serving_since: time.Date }

fn set_seniority(caller: Administrator, request: Request, id: Str, sent: Seniority) -> Response {
  database.write(request, caller, (state, _) => {
    was = error.found(state.drivers.get(id))
    driver = Driver { ..was, badge: sent.badge, serving_since: sent.serving_since }
    save_driver(edit state, id, driver)
    http.json_of(200, view(id, driver))
  })
}

fn save_driver(edit state: State, id: Str, driver: Driver) {
  if state.drivers.has_conflict(id, driver) {
    fail error.conflict("another driver has that badge", code: "badge_taken")
  }

  state.drivers.put(id, driver)
}
