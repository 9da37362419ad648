import json
import server/scenarios
import ./blocks { Trip }
import ./replies { codes }
import ./samples { trip }
import ./scenes { block_json, open_depot, with_server }

with scenarios

const path = "/days/2027-03-08/blocks"

test "a block is loaded, replaced and deleted" {
  with_server(() => {
    sam = open_depot().scheduler
    night = [trip("a depot 23:00 mill 24:10"), trip("b mill 24:10 depot 25:00")]
    expect sam.put("{path}/bus1", block_json(night)).status() == 200
    expect sam.get("{path}/bus1").text_at("pieces.0.trips.1.arrives") == "25:00"

    expect sam.put("{path}/bus1", block_json([trip("a depot 23:00 market 23:30")])).status() == 200
    expect sam.get(path).int_at("blocks.0.pieces.0.trips.size") == 1
    expect sam.get("/days/2027-03-09/blocks").int_at("blocks.size") == 0

    expect sam.delete("{path}/bus1").status() == 204
    expect sam.delete("{path}/bus1").status() == 404
  })
}

test "a block that no bus could run is rejected with every reason" {
  with_server(() => {
    sam = open_depot().scheduler
    trips = [trip("a mill 08:00 market 09:00"), trip("a depot 08:59 mill 10:00")]
    expect codes(sam.put("{path}/bus1", block_json(trips)))
      == "repeated_trip trips_overlap trips_do_not_connect not_a_relief_point not_a_relief_point"

    late = block_json([trip("a depot 23:50 market 24:20")])
    expect sam.put("{path}/bus1", late.replace("24:20", "00:20")).status() == 400
    expect sam.put("{path}/bus1", block_json([])).status() == 400
    expect sam.get(path).int_at("blocks.size") == 0
  })
}

test "a trip is on only one bus each day" {
  with_server(() => {
    sam = open_depot().scheduler
    body = block_json([trip("a depot 08:00 market 09:00")])
    expect sam.put("{path}/bus1", body).status() == 200
    expect codes(sam.put("{path}/bus2", body)) == "repeated_trip"
    expect sam.put("/days/2027-03-09/blocks/bus2", body).status() == 200
  })
}

test "a block is cut only between trips, and only at relief points" {
  with_server(() => {
    sam = open_depot().scheduler
    trips = [
      trip("a depot 08:00 mill 09:00"),
      trip("b mill 09:05 market 10:00"),
      trip("c market 10:10 depot 11:00"),
    ]

    expect sam.put("{path}/bus1", block_json(trips)).int_at("pieces.size") == 1
    expect codes(sam.put("{path}/bus1/cuts", `{"cut_after":["a","b","c","z"]}`))
      == "not_a_relief_point bad_cut bad_cut"

    halves = sam.put("{path}/bus1/cuts", `{"cut_after":["b"]}`)
    expect halves.int_at("pieces.size") == 2 and halves.text_at("pieces.0.ends") == "10:00"
    expect halves.text_at("pieces.1.id") == "c" and halves.text_at("pieces.1.from") == "market"

    // A repeated cut counts once.
    expect sam.put("{path}/bus1/cuts", `{"cut_after":["b","b"]}`).body == halves.body
    expect codes(sam.put("{path}/bus1/cuts", `{"cut_after":["z","a","z","a"]}`))
      == "bad_cut not_a_relief_point"

    expect sam.put("{path}/bus1/cuts", `{"cut_after":[]}`).int_at("pieces.size") == 1
    expect sam.put("{path}/bus2/cuts", `{"cut_after":[]}`).status() == 404
  })
}

test "a block's cuts, its body and its name each have a limit" {
  with_server(() => {
    sam = open_depot().scheduler
    trips: List<Trip> = [trip("a depot 06:00 depot 07:00"), trip("b depot 07:00 depot 08:00")]
    most_cuts = json.object().put("trips", trips).put("cut_after", List.filled(500, "a")).finish()
    cut = sam.put("{path}/bus1", most_cuts)
    expect cut.status() == 200 and cut.int_at("pieces.size") == 2
    too_many = json.object().put("cut_after", List.filled(501, "a")).finish()
    expect sam.put("{path}/bus1/cuts", too_many).status() == 400

    uncut = block_json(trips)
    expect sam.put("{path}/bus1", uncut).int_at("pieces.size") == 1
    expect sam.put("{path}/bus1", uncut.pad_end(262_144)).status() == 200
    too_large = sam.put("{path}/bus1", uncut.pad_end(262_145))
    expect too_large.status() == 413 and too_large.text_at("error") == "too_large"

    slashed = sam.put("{path}/101%2F2", uncut)
    expect slashed.status() == 400 and slashed.text_at("error") == "odd_path"
  })
}
