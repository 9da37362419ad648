// Steps for the tests of bids.
import json
import server/scenarios { Reply, TestClient }
import ./replies { column }
import ./scenes { Garage, Person, add_duty, monday, tuesday, wednesday }

pub const bid_path = "/weeks/2027-03-08/bid"

// The week of `monday` is published, and it's Ann's turn. The rest after its "night" is up just as
// Tuesday's "noon" begins.
pub fn open_bidding() -> Garage {
  garage = scenes.staffed_garage(drivers: 4)
  sam = garage.sam
  add_duty(sam, monday, "dawn", "05:00", "09:00")
  for name in ["b", "a"] { add_duty(sam, monday, name, "06:00", "10:00") }
  add_duty(sam, monday, "night", "21:00", "25:00")
  add_duty(sam, tuesday, "near", "11:59", "15:59")
  add_duty(sam, tuesday, "noon", "12:00", "16:00")
  add_duty(sam, wednesday, "day", "09:00", "13:00")
  expect scenes.publish(sam, monday).status() == 200
  garage
}

// These three write a choice.
pub fn any_on(date: Str) -> Text { json.object().put("date", date).finish() }

pub fn named(date: Str, name: Str) -> Text {
  json.object().put("date", date).put("name", name).finish()
}

pub fn between(date: Str, starts_from: Str, ends_by: Str) -> Text {
  json.object().put("date", date).put("starts_from", starts_from).put("ends_by", ends_by).finish()
}

pub fn bid_json(choices: [Text], least: Int, most: Int) -> Text {
  `{"choices":[` + choices.join(",") + "],\"min_duties\":{least},\"max_duties\":{most}}"
}

pub fn leave_bid(driver: Person, choices: [Text], least: Int, most: Int) -> Reply {
  driver.client.put(bid_path, bid_json(choices, least, most))
}

// A bid's status and the duties that it found, such as "filled night noon".
pub fn summary(bid: Reply) -> Text {
  expect bid.status() == 200
  (bid.text_at("status") + " " + column(bid, "found", "name")).trim_end()
}

pub fn bid_of(driver: Person) -> Text { summary(driver.client.get(bid_path)) }
