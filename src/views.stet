// What several routes send. These are apart from the stored types, so that a field that's added to
// a row isn't sent by accident.
import json { Json }
import ./blocks { Piece, Trip }
import ./calendar { ClockTime }

pub data PieceView {
  id: Text,
  block: Text,
  from: Text,
  starts: ClockTime,
  to: Text,
  ends: ClockTime,
  trips: List<Trip>,
}

pub PieceView is Json

pub fn of_piece(piece: Piece) -> PieceView {
  PieceView {
    id: piece.id(),
    block: piece.block,
    from: piece.from(),
    starts: piece.starts(),
    to: piece.to(),
    ends: piece.ends(),
    trips: piece.trips,
  }
}
