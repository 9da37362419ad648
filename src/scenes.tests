// Steps for the tests that run the real server on a simulated network, disk and clock.
import json
import time { Date }
import server/scenarios { Reply, TestClient, anonymous, as_user }
import ./blocks { Trip }
import ./law { Law }
import ./main
import ./replies { column, items }
import ./samples { usual_law, usual_network_json }

// Most tests are about this week, which begins seven days after the simulated clock starts.
pub const monday = "2027-03-08"
pub const tuesday = "2027-03-09"
pub const wednesday = "2027-03-10"
pub const week_path = "/weeks/2027-03-08"

// ## The server and its people

pub fn with_server(scene: fn()) {
  scenarios.run(main.main, settings: ["ADMIN_NAME=admin", "ADMIN_PASSWORD=admin password"], scene)
}

pub fn log_in(name: Str) -> TestClient {
  as_user(name)
    .with_login(anonymous().post("/login", "name={name}&password={name}+password", :form))
}

pub data Person { id: Text, client: TestClient }

fn account(name: Str) -> json.Writer {
  json.object().put("name", name).put("password", "{name} password")
}

pub fn appoint(admin: TestClient, name: Str) -> Person {
  Person {
    id: admin.post("/schedulers", account(name).finish()).text_at("id"),
    client: log_in(name),
  }
}

pub fn hire(admin: TestClient, name: Str, badge: Int, serving_since: Str) -> Person {
  body = account(name).put("badge", badge).put("serving_since", serving_since).finish()
  Person { id: admin.post("/drivers", body).text_at("id"), client: log_in(name) }
}

pub fn set_active(admin: TestClient, person: Person, is_active: Bool) {
  body = json.object().put("active", is_active).finish()
  expect admin.put("/accounts/{person.id}/active", body).status() == 204
}

pub fn set_rules(admin: TestClient, rules: Law) {
  expect admin.put("/rules", json.encode(rules)).status() == 200
}

pub data Depot { admin: TestClient, scheduler: TestClient }

// Supplies the usual rules and relief points, and adds a scheduler.
pub fn open_depot() -> Depot {
  admin = log_in("admin")
  set_rules(admin, usual_law())
  expect admin.put("/relief-points", usual_network_json).status() == 204
  Depot { admin, scheduler: appoint(admin, "sam").client }
}

pub fn set_moment(moment: Moment) {
  scenarios.move_clock(moment - Moment.from_ms(scenarios.checkpoint().at))
}

// Takes a time in UTC, such as "00:10".
pub fn set_clock(date: Str, time_of_day: Str) {
  set_moment(time.parse("{date}T{time_of_day}:00Z") else panic("that isn't a time"))
}

// ## The schedule

pub fn block_json(trips: List<Trip>) -> Text { json.object().put("trips", trips).finish() }

// Loads a block that's cut after every trip but its last. Each line is as for `samples.trip`.
pub fn load_block(scheduler: TestClient, date: Str, name: Str, lines: [Str]) -> Reply {
  trips = lines.map(line => samples.trip(line))
  cuts = trips[..trips.size - 1].map(trip => trip.id)
  body = json.object().put("trips", trips).put("cut_after", cuts).finish()
  scheduler.put("/days/{date}/blocks/{name}", body)
}

pub fn join_pieces(scheduler: TestClient, date: Str, name: Str, pieces: List<Text>) -> Reply {
  scheduler.put("/days/{date}/duties/{name}", json.object().put("pieces", pieces).finish())
}

// Loads a block of one trip from the depot and back, and makes it a duty. All three get `name`.
pub fn add_duty(scheduler: TestClient, date: Str, name: Str, starts: Str, ends: Str) {
  expect load_block(scheduler, date, name, ["{name} depot {starts} depot {ends}"]).status() == 200
  expect join_pieces(scheduler, date, name, [name]).status() == 200
}

pub fn copy_day(scheduler: TestClient, from: Str, to: Str) -> Reply {
  scheduler.post("/days/{to}/copy", json.object().put("from", from).finish())
}

// ## Picking and assigning

pub fn publish(scheduler: TestClient, week: Str) -> Reply {
  scheduler.post("/weeks/{week}/publish", `{"turn_minutes":60}`)
}

fn week_of(date: Str) -> Text {
  "{(Date.parse(date) else panic("that isn't a date")).monday()}"
}

// Publishes the duties "evening", "too-soon" and "rested", and returns the weeks of the two dates.
pub fn publish_night(scheduler: TestClient, night: samples.Night) -> (Text, Text) {
  add_duty(scheduler, night.evening, "evening", "18:00", "22:00")
  add_duty(scheduler, night.morning, "too-soon", "{night.minute_too_soon()}", "12:00")
  add_duty(scheduler, night.morning, "rested", "{night.rested}", "12:00")
  (first, second) = (week_of(night.evening), week_of(night.morning))
  for week in Set.of([first, second]) { expect publish(scheduler, week).status() == 200 }
  (first, second)
}

// Each duty is written as "2027-03-08/night".
pub fn pick_duties(driver: Person, week: Str, duties: [Str]) -> Reply {
  picked = duties.map(duty => {
    (date, name) = duty.cut('/')
    json.object().put("date", date).put("name", name else panic("a duty has a name")).finish()
  })

  driver.client.post("/weeks/{week}/picks", `{"duties":[` + picked.join(",") + "]}")
}

pub fn pass(driver: Person, week: Str = monday) -> Reply { pick_duties(driver, week, []) }

pub fn skip_turn(scheduler: TestClient, driver: Person) -> Reply {
  scheduler.post("{week_path}/skip", json.object().put("driver", driver.id).finish())
}

pub fn close_picking(scheduler: TestClient, week: Str = monday) -> Reply {
  scheduler.post("/weeks/{week}/close-picking", "")
}

// Each driver in the queue with one field of her place, such as "ann:picked bob:waiting".
pub fn queue_text(client: TestClient, field: Str = "outcome") -> Text {
  reply = client.get("{week_path}/queue")
  items(reply, "queue")
    .map(place => reply.text_at("{place}.driver.name") + ":" + reply.text_at("{place}.{field}"))
    .join(" ")
}

// The names of those who could take a duty, with spaces between them.
pub fn candidates(scheduler: TestClient, date: Str, name: Str) -> Text {
  column(scheduler.get("/days/{date}/duties/{name}/candidates"), "drivers", "name")
}

pub fn assign_duty(scheduler: TestClient, date: Str, name: Str, driver_id: Str) -> Reply {
  scheduler.put(
    "/days/{date}/duties/{name}/driver",
    json.object().put("driver", driver_id).finish(),
  )
}

// ## Where tests start from

pub data Garage {
  admin: TestClient,
  sam: TestClient,
  ann: Person,
  bob: Person,
  cat: Person,
  dan: Person,
}

// Sam is the scheduler. Ann has served longest, and then Bob, Cat and Dan, though they're hired and
// numbered the other way round. Only that many of the most senior are hired, and the others are
// strangers, whose requests get 401.
pub fn staffed_garage(drivers: Int) -> Garage {
  Depot { admin, scheduler: sam } = open_depot()
  names = ["ann", "bob", "cat", "dan"]
  var cast = List.filled(names.size, Person { id: "", client: anonymous() })
  for rank in reverse 0..drivers {
    cast[rank] = hire(admin, names[rank], names.size - rank, "{2000 + 5 * rank}-01-01")
  }

  Garage { admin, sam, ann: cast[0], bob: cast[1], cat: cast[2], dan: cast[3] }
}

// The week of `monday` is a draft, whose "night" is too close to Tuesday's "early" but not to its
// "late".
pub fn small_garage() -> Garage {
  garage = staffed_garage(drivers: 3)
  add_duty(garage.sam, monday, "night", "21:00", "25:00")
  add_duty(garage.sam, tuesday, "early", "08:00", "12:00")
  add_duty(garage.sam, tuesday, "late", "12:00", "16:00")
  garage
}

// The week of `monday` is published with turns of a day, and the rest after its "night" is up
// just as Tuesday's "exact" begins.
pub fn busy_garage() -> Garage {
  garage = staffed_garage(drivers: 3)
  sam = garage.sam
  add_duty(sam, monday, "dawn", "05:00", "08:00")
  trips = ["first depot 20:00 depot 24:00", "second depot 24:30 depot 28:00"]
  expect load_block(sam, monday, "night", trips).status() == 200
  expect join_pieces(sam, monday, "night", ["first", "second"]).status() == 200
  add_duty(sam, tuesday, "ten", "10:00", "14:00")
  add_duty(sam, tuesday, "near", "14:59", "18:00")
  add_duty(sam, tuesday, "exact", "15:00", "18:00")
  expect sam.post("/weeks/{monday}/publish", `{"turn_minutes":1440}`).status() == 200
  garage
}
