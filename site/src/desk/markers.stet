// The marks that help the solver, and aren't part of the letter.
import browser
import math { tau }
import /site/src/art/brush { sheet_height }
import /site/src/rules/piece { Piece }
import ./layout { Placed, Side, piece_width, strip_width }

type Pen = CanvasRenderingContext2D

const top = -sheet_height / 2.0
const cream = "#fff6df"
const label_ink = "#8c2438"

table side_color(side: Side) -> Str {
  :left  => "#ffb454"
  :right => "#7cc9ff"
}

pub fn underline(pen: Pen, place: Placed, side: Side, strip_count: Int) {
  width = piece_width(place.piece, strip_count)
  pen.fill_style = side_color(side)
  pen.begin_path()
  pen.round_rect(-width / 2.0, 20.0 - top, width, 18, 9)
  pen.fill()
}

// Only a piece's two ends can still be joined. The labels are written upright so that they can be
// read, and are dark and at the bottom if the piece is upside down.
pub fn number_ends(pen: Pen, piece: Piece, strip_count: Int) {
  strip = strip_width(strip_count)
  radius = min(strip / 2.0, 46.0)
  direction = if piece.is_upside_down { -1.0 } else { 1.0 }
  (paper, ink) = if piece.is_upside_down { (label_ink, cream) } else { (cream, label_ink) }
  pen.font = "bold {radius * 1.25}px system-ui, sans-serif"
  pen.stroke_style = ink
  pen.line_width = 2.5
  pen.text_align = :center
  pen.text_baseline = :middle
  for number in [piece.first, piece.last] {
    x = direction * strip * (F64(number) - F64(piece.first + piece.last) / 2.0)
    y = direction * (top + radius - 14.0)
    pen.fill_style = paper
    pen.begin_path()
    pen.arc(x, y, radius, 0, tau)
    pen.fill()
    pen.stroke()
    pen.fill_style = ink
    pen.fill_text("{number + 1}", x, y + radius * 0.08)
  }
}

pub fn scissors(pen: Pen, x: F64) {
  pen.save()
  pen.translate(x, top - 34.0)
  pen.stroke_style = cream
  pen.fill_style = cream
  pen.line_width = 4
  pen.set_line_dash([16, 13])
  pen.begin_path()
  pen.move_to(0, 44)
  pen.line_to(0, sheet_height + 74.0)
  pen.stroke()
  pen.set_line_dash(List<F64>())
  for mirror in [1.0, -1.0] {
    pen.scale(mirror, 1)
    blade(pen)
  }

  pen.restore()
}

// Half of the scissors, around their pivot.
fn blade(pen: Pen) {
  pen.line_width = 6
  pen.begin_path()
  pen.arc(-17, -34, 12, 0, tau)
  pen.stroke()
  pen.begin_path()
  for (x, y) in [(-15, -22), (-8, -26), (10, 4), (19, 44), (-2, 8)] { pen.line_to(x, y) }
  pen.fill()
}
