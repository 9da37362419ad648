// The routes by which schedulers load blocks and cut them into pieces.
import error
import json { Json }
import server/http { Request, Response }
import server/verbs { Verbs }
import ./access { Scheduler }
import ./blocks { Block, Cuts, Piece, Trips }
import ./calendar { ServiceDate }
import ./network { Name }
import ./reasons { Reason, reject }
import ./state { State, database }
import ./views { PieceView }

pub fn add_routes(edit router: http.Router<Text>) {
  router.read("GET /days/:date/blocks", list)
  router.read("GET /days/:date/blocks/:name", show)
  router.write("PUT /days/:date/blocks/:name", load)
  router.write("PUT /days/:date/blocks/:name/cuts", cut)
  router.write("DELETE /days/:date/blocks/:name", delete)
}

data Blocks is Json { blocks: List<BlockView> }
data BlockView is Json { name: Text, pieces: List<PieceView> }

fn view(name: Name, block: Block) -> BlockView {
  BlockView { name, pieces: block.pieces(name).map(piece => views.of_piece(piece)) }
}

fn list(_: Scheduler, request: Request, date: ServiceDate) -> Blocks {
  database.read(request, state => {
    Blocks { blocks: state.blocks.all().under(date).map(row => view(row.key().1, row.value())) }
  })
}

fn show(_: Scheduler, date: ServiceDate, name: Name) -> BlockView {
  view(name, error.found(database.state().blocks.get((date, name))))
}

data NewBlock is Json { trips: Trips, cut_after: Cuts = [] }

fn load(by: Scheduler, request: Request, date: ServiceDate, name: Name, new: NewBlock) -> Response {
  database.write(request, by.caller, (state, _) => {
    save(edit state, date, name, Block { trips: new.trips, cut_after: Set.of(new.cut_after) })
  })
}

data NewCuts is Json { cut_after: Cuts }

fn cut(by: Scheduler, request: Request, date: ServiceDate, name: Name, new: NewCuts) -> Response {
  database.write(request, by.caller, (state, _) => {
    block = error.found(state.blocks.get((date, name)))
    save(edit state, date, name, Block { ..block, cut_after: Set.of(new.cut_after) })
  })
}

fn save(edit state: State, date: ServiceDate, name: Name, block: Block) -> Response {
  state.check_editable(date)
  problems =
    block.problems(state.current_network()) + trips_on_other_buses(state, date, name, block)
  if not problems.is_empty() { return reject("the block can't be worked", problems) }

  needed = pieces_still_needed(state, date, name, block.pieces(name))
  if not needed.is_empty() {
    return reject("that would change pieces that are in duties", needed)
  }

  state.blocks.put((date, name), block)
  http.json_of(200, view(name, block))
}

fn trips_on_other_buses(state: State, date: ServiceDate, name: Str, block: Block) -> List<Reason> {
  block.trips.filter_map(trip => {
    ((_, other), _) = try state.blocks.find(it => it.trip, (date, trip.id))
    if other == name { return none }
    Reason { code: :repeated_trip, message: "trip {trip.id} is already in block {other}" }
  })
}

// A piece that's in a duty has to stay exactly as it is, or the duty would no longer be the one
// that was checked. Its block's other pieces may change.
fn pieces_still_needed(state: State, date: ServiceDate, name: Name, kept: [Piece]) -> List<Reason> {
  block = state.blocks.get((date, name)) else return []
  block.pieces(name).filter_map(piece => {
    duty = try state.duty_with_trip(date, piece.id())
    if kept.has(piece) { return none }
    Reason { code: :piece_in_use, message: "piece {piece.id()} is in duty {duty}" }
  })
}

fn delete(by: Scheduler, request: Request, date: ServiceDate, name: Name) -> Response {
  database.write(request, by.caller, (state, _) => {
    state.check_editable(date)
    _ = error.found(state.blocks.get((date, name)))
    needed = pieces_still_needed(state, date, name, [])
    if not needed.is_empty() {
      return reject("the block has pieces that are in duties", needed)
    }

    state.blocks.remove((date, name))
    http.empty(204)
  })
}
