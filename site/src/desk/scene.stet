// All that a canvas shows at one moment. Scenes are plain values, so tests can read them.
import /site/src/rules/moves { Move, rearranged }
import /site/src/rules/row { Row }
import ./layout { Placed, Side }

pub data Scene {
  strip_count: Int,
  // Later pieces lie over earlier ones.
  placed: List<Placed>,
  scissors_x: F64? = none,
}

pub fn resting(row: Row) -> Scene {
  Scene { strip_count: row.strip_count, placed: layout.lay_out(row.pieces, row.strip_count) }
}

pub fn choosing(row: Row, gap: F64) -> Scene {
  if row.is_whole() { return resting(row) }
  Scene {
    strip_count: row.strip_count,
    placed: layout.parted(row, gap),
    scissors_x: layout.scissors_x(row, gap),
  }
}

// How the pieces would fall. It shows no new tape, since spotting a match is the solver's job.
pub fn preview(row: Row, move: Move) -> Scene {
  if not row.allows(move) { return resting(row) }
  var placed = layout.lay_out(rearranged(row.pieces, move), row.strip_count)
  for edit place in placed { place.side = side_of(place.piece.first, row, move.gap) }
  Scene { strip_count: row.strip_count, placed }
}

fn side_of(strip: Int, row: Row, gap: Int) -> Side {
  if row.pieces[..gap].any(piece => piece.holds(strip)) { :left } else { :right }
}
