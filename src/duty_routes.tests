import server/scenarios { TestClient }
import ./replies { codes }
import ./scenes { join_pieces, load_block, monday, open_depot, tuesday, with_server }

with scenarios

const first_bus: [Str] = ["a depot 06:00 market 10:00", "b market 10:00 depot 14:00"]

fn load_two_buses() -> TestClient {
  sam = open_depot().scheduler
  expect load_block(sam, monday, "bus1", first_bus).status() == 200
  second_bus = ["c depot 10:10 depot 10:50", "d depot 10:50 depot 14:00"]
  expect load_block(sam, monday, "bus2", second_bus).status() == 200
  sam
}

test "pieces are joined in the order that they run" {
  with_server(() => {
    sam = load_two_buses()
    expect join_pieces(sam, monday, "early", ["d", "a"]).status() == 200
    duty = sam.get("/days/{monday}/duties/early")
    expect duty.text_at("starts") == "06:00" and duty.text_at("ends") == "14:00"
    expect duty.int_at("driving_minutes") == 430 and duty.text_at("pieces.1.block") == "bus2"
  })
}

test "an unworkable duty is rejected with its reasons, and isn't saved" {
  with_server(() => {
    sam = load_two_buses()
    rejected = join_pieces(sam, monday, "early", ["a", "c"])
    expect codes(rejected) == "cannot_reach_bus too_long_without_break"
    expect rejected.text_at("reasons.0.message")
      == "it takes 20 minutes from market to depot, and there are only 10 before piece c"

    expect codes(join_pieces(sam, monday, "early", ["c", "c"])) == "pieces_overlap"
    expect codes(join_pieces(sam, tuesday, "early", ["a"])) == "unknown_piece"
    expect sam.get("/days/{monday}/duties").int_at("duties.size") == 0
  })
}

test "a piece is in one duty at a time" {
  with_server(() => {
    sam = load_two_buses()
    expect join_pieces(sam, monday, "early", ["a"]).status() == 200
    expect join_pieces(sam, monday, "early", ["a", "d"]).status() == 200
    expect codes(join_pieces(sam, monday, "late", ["c", "d"])) == "piece_in_use"

    expect sam.delete("/days/{monday}/duties/early").status() == 204
    expect join_pieces(sam, monday, "late", ["c", "d"]).status() == 200
  })
}

test "a block can change, apart from its pieces that are in duties" {
  with_server(() => {
    sam = load_two_buses()
    expect join_pieces(sam, monday, "early", ["a"]).status() == 200
    expect codes(sam.delete("/days/{monday}/blocks/bus1")) == "piece_in_use"
    expect codes(sam.put("/days/{monday}/blocks/bus1/cuts", `{"cut_after":[]}`)) == "piece_in_use"
    expect codes(load_block(sam, monday, "bus1", ["a depot 05:00 market 10:00", first_bus[1]]))
      == "piece_in_use"
    expect load_block(sam, monday, "bus1", [first_bus[0], "b market 10:15 depot 14:15"]).status()
      == 200
  })
}
