// Where things lie on the desk. It's measured in the sheet's units, from the middle of the row.
import /site/src/art/brush { sheet_width }
import /site/src/rules/moves { Move }
import /site/src/rules/piece { Piece }
import /site/src/rules/row { Row }

pub const desk_width = 1420.0
pub const desk_height = 900.0

// The spaces between loose strips add up to about this, however many there are.
const total_spacing = 160.0

// How much farther apart the two parts lie where the scissors are.
const opening = 44.0

pub type Side = left | right

// A piece and where its middle is. The angle is on top of the half turn of one that's upside down.
pub data Placed {
  piece: Piece,
  x: F64,
  y: F64 = 0.0,
  angle: F64 = 0.0,
  scale: F64 = 1.0,
  side: Side? = none,
}

// Whether just these pieces are laid out, in this order.
pub spec fn shows(placed: [Placed], pieces: [Piece]) -> Bool {
  placed.size == pieces.size and every i, place in placed { place.piece == pieces[i] }
}

pub fn strip_width(strip_count: Int) -> F64 { sheet_width / F64(strip_count) }

pub fn piece_width(piece: Piece, strip_count: Int) -> F64 {
  F64(piece.width()) * strip_width(strip_count)
}

pub fn spacing(strip_count: Int) -> F64 { total_spacing / F64(strip_count) }

pub fn lay_out(pieces: [Piece], strip_count: Int) -> List<Placed> {
  claim shows(result, pieces)

  var left = -(sheet_width + F64(pieces.size - 1) * spacing(strip_count)) / 2.0
  var placed = List<Placed>()
  for piece in pieces {
    width = piece_width(piece, strip_count)
    placed.push(Placed { piece, x: left + width / 2.0 })
    left += width + spacing(strip_count)
  }

  placed
}

// The row, opened after `gap` pieces. That has a fraction while the scissors glide between gaps.
pub fn parted(row: Row, gap: F64) -> List<Placed> {
  claim shows(result, row.pieces)

  var placed = lay_out(row.pieces, row.strip_count)
  for i, edit place in placed {
    rightness = (F64(i + 1) - gap).clamp(0.0, 1.0)
    place.x += (rightness - 0.5) * opening
    place.side = if rightness > 0.5 { :right } else { :left }
  }

  placed
}

// The scissors stay as near to `gap` as the row has room for.
pub fn gap_within(row: Row, gap: Int) -> Int {
  claim row.is_whole() or row.allows(Move { shuffle: :cut, gap: result })
  claim if row.allows(Move { shuffle: :cut, gap }) { result == gap }

  max(1, min(gap, row.pieces.size - 1))
}

// The middle of each gap, starting with the one after the first piece.
fn gap_xs(row: Row) -> List<F64> {
  lay_out(row.pieces, row.strip_count)[..row.pieces.size - 1].map(place => {
    place.x + (piece_width(place.piece, row.strip_count) + spacing(row.strip_count)) / 2.0
  })
}

pub fn scissors_x(row: Row, gap: F64) -> F64 {
  require not row.is_whole()

  xs = gap_xs(row)
  before = gap.floor().to_int_clamped(1, xs.size)
  after = gap.ceil().to_int_clamped(1, xs.size)
  xs[before - 1] + (xs[after - 1] - xs[before - 1]) * (gap - gap.floor())
}

// A whole letter has no gap.
pub fn nearest_gap(row: Row, x: F64) -> Int? {
  distances = gap_xs(row).map(gap_x => (gap_x - x).abs())
  try distances.find(try distances.min()) + 1
}
