// The marks that help the solver, and aren't part of the letter.
import browser
import math { tau }
import /site/src/art/brush { sheet_height }
import /site/src/rules/piece { Piece }
import ./layout { Placed, Side, piece_width, strip_width }

type Pen = CanvasRenderingContext2D

const top = -sheet_height / 2.0
const cream = "#fff6df"
const label_ink = "#8c2438"

table side_color(side: Side) -> Str {
  :left  => "#ffb454"
  :right => "#7cc9ff"
}

pub fn underline(pen: Pen, place: Placed, side: Side, strip_count: Int) {
  width = piece_width(place.piece, strip_count)
  pen.fill_style = side_color(side)
  pen.begin_path()
  pen.round_rect(-width / 2.0, 20.0 - top, width, 18, 9)
  pen.fill()
}

// Only a piece's two ends can still be joined. The labels are written upright so that they can be
// read, and are dark and at the bottom if the piece is upside down.
pub fn number_ends(pen: Pen, piece: Piece, strip_count: Int) {
  radius = min(strip_width(strip_count) / 2.0, 46.0)
  direction = if piece.is_upside_down { -1.0 } else { 1.0 }
  (paper, ink) = if piece.is_upside_down { (label_ink, cream) } else { (cream, label_ink) }
  pen.font = "bold {radius * 1.25}px system-ui, sans-serif"
  pen.stroke_style = ink
  pen.line_width = 2.5
  pen.text_align = :center
  pen.text_baseline = :middle
  y = direction * (top + radius - 14.0)
  for (label, x) in end_labels(piece, strip_count) {
    pen.fill_style = paper
    pen.begin_path()
    pen.arc(x, y, radius, 0, tau)
    pen.fill()
    pen.stroke()
    pen.fill_style = ink
    pen.fill_text(label, x, y + radius * 0.08)
  }
}

// Each label, with how far it is from the middle of the piece. People count from 1.
fn end_labels(piece: Piece, strip_count: Int) -> List<(Text, F64)> {
  reach = F64(piece.width() - 1) / 2.0 * strip_width(strip_count)
  first_x = if piece.is_upside_down { reach } else { -reach }
  [("{piece.first + 1}", first_x), ("{piece.last + 1}", -first_x)]
}

expect end_labels(Piece { first: 1, last: 3 }, 8) == [("2", -150.0), ("4", 150.0)]

expect end_labels(Piece { first: 5, last: 6, is_upside_down: true }, 8)
  == [("6", 75.0), ("7", -75.0)]

pub fn scissors(pen: Pen, x: F64) {
  pen.save()
  pen.translate(x, top - 34.0)
  pen.stroke_style = cream
  pen.fill_style = cream
  pen.line_width = 4
  pen.set_line_dash([16, 13])
  pen.begin_path()
  pen.move_to(0, 44)
  pen.line_to(0, sheet_height + 74.0)
  pen.stroke()
  pen.set_line_dash(List<F64>())
  for mirror in [1.0, -1.0] {
    pen.scale(mirror, 1)
    blade(pen)
  }

  pen.restore()
}

// Half of the scissors, around their pivot.
fn blade(pen: Pen) {
  pen.line_width = 6
  pen.begin_path()
  pen.arc(-17, -34, 12, 0, tau)
  pen.stroke()
  pen.begin_path()
  for (x, y) in [(-15, -22), (-8, -26), (10, 4), (19, 44), (-2, 8)] { pen.line_to(x, y) }
  pen.fill()
}
