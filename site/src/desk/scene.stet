// All that a canvas shows at one moment. Scenes are plain values, so tests can read them.
import math { pi }
import /site/src/rules/moves { Move, rearranged }
import /site/src/rules/piece { Piece }
import /site/src/rules/row { Row }
import ./layout { Placed, Side }

pub data Scene {
  strip_count: Int,
  // Later pieces lie over earlier ones.
  placed: List<Placed>,
  scissors_x: F64? = none,
  // The seams that are being taped, each with how far along it is, from 0 to 1.
  fresh_tape: Map<Int, F64> = Map(),
  shows_numbers: Bool = false,
  confetti: List<Scrap> = [],
}

pub data Scrap { x: F64, y: F64, angle: F64, hue: Int }

pub fn Scene.numbered(self, shows_numbers: Bool) -> Scene { Scene { ..self, shows_numbers } }

spec fn Scene.shows(self, row: Row) -> Bool {
  @strip_count == row.strip_count and layout.shows(@placed, row.pieces)
}

pub fn uncut() -> Scene {
  Scene { strip_count: 1, placed: [Placed { piece: Piece { first: 0, last: 0 }, x: 0.0 }] }
}

pub fn resting(row: Row) -> Scene {
  claim result.shows(row)

  Scene { strip_count: row.strip_count, placed: layout.lay_out(row.pieces, row.strip_count) }
}

pub fn choosing(row: Row, gap: F64) -> Scene {
  claim result.shows(row)

  if row.is_whole() { return mended(row) }
  Scene {
    strip_count: row.strip_count,
    placed: layout.parted(row, gap),
    scissors_x: layout.scissors_x(row, gap),
  }
}

pub fn left_alone(row: Row) -> Scene {
  claim result.shows(row)

  if row.is_whole() { mended(row) } else { resting(row) }
}

// A letter that came together upside down is still mended, and is turned around for reading.
fn mended(row: Row) -> Scene {
  piece = row.pieces[0]
  angle = if piece.is_upside_down { pi } else { 0.0 }
  Scene { strip_count: row.strip_count, placed: [Placed { piece, x: 0.0, angle, scale: 1.14 }] }
}

// How the pieces would fall. It shows no new tape, since spotting a match is the solver's job.
pub fn preview(row: Row, move: Move) -> Scene {
  claim if row.allows(move) {
    layout.shows(result.placed, rearranged(row.pieces, move))
  } else {
    result.shows(row)
  }

  if not row.allows(move) { return resting(row) }
  var placed = layout.lay_out(rearranged(row.pieces, move), row.strip_count)
  for edit place in placed { place.side = side_of(place.piece.first, row, move.gap) }
  Scene { strip_count: row.strip_count, placed }
}

fn side_of(strip: Int, row: Row, gap: Int) -> Side {
  if row.pieces[..gap].any(piece => piece.holds(strip)) { :left } else { :right }
}
