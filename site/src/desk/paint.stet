// Paints a scene, with the pen's origin in the middle of the desk.
import browser
import math { pi }
import /site/src/art/brush { sheet_height, sheet_width }
import ./layout { Placed, piece_width, strip_width }
import ./markers { number_ends, scissors, underline }
import ./scene { Scene, Scrap }

type Pen = CanvasRenderingContext2D

const top = -sheet_height / 2.0

pub fn paint(pen: Pen, sheet: OffscreenCanvas, scene: Scene) {
  for place in scene.placed {
    pen.save()
    pen.translate(place.x, place.y)
    pen.rotate(place.angle)
    pen.scale(place.scale, place.scale)
    if place.side is some(side) { underline(pen, place, side, scene.strip_count) }
    paint_piece(pen, sheet, place, scene)
    if scene.shows_numbers { number_ends(pen, place.piece, scene.strip_count) }
    pen.restore()
  }

  if scene.scissors_x is some(x) { scissors(pen, x) }
  for scrap in scene.confetti { paint_scrap(pen, scrap) }
}

fn paint_piece(pen: Pen, sheet: OffscreenCanvas, place: Placed, scene: Scene) {
  piece = place.piece
  strip = strip_width(scene.strip_count)
  width = piece_width(piece, scene.strip_count)
  left = -width / 2.0
  shadow(pen, width)
  rim(pen, width)

  pen.save()
  if piece.is_upside_down { pen.rotate(pi) }
  resolution = F64(sheet.width) / sheet_width
  source_x = F64(piece.first) * strip * resolution
  pen.draw_image(
    sheet,
    source_x,
    0,
    width * resolution,
    sheet.height,
    left,
    top,
    width,
    sheet_height,
  )
  for seam in piece.first..piece.last {
    x = left + F64(seam - piece.first + 1) * strip
    pen.fill_style = "rgb(0 0 0 / 0.13)"
    pen.fill_rect(x - 0.75, top, 1.5, sheet_height)
    progress = scene.fresh_tape.get(seam) else 1.0
    if progress < 1.0 { glow(pen, x, progress) }
    tape_seam(pen, seam, x, strip, progress)
  }

  pen.restore()
}

// A few faint rectangles are much quicker to paint than a blur.
fn shadow(pen: Pen, width: F64) {
  pen.fill_style = "rgb(0 14 10 / 0.16)"
  for spread in [1.0, 3.0, 5.0] {
    pen.fill_rect(
      -width / 2.0 - spread,
      top + 4.0,
      width + 2.0 * spread,
      sheet_height + 2.0 * spread,
    )
  }
}

// The paper's pale core shows along its edges, which sets dark paper off from the desk.
fn rim(pen: Pen, width: F64) {
  pen.fill_style = "rgb(255 246 223 / 0.5)"
  pen.fill_rect(-width / 2.0 - 1.0, top - 2.0, width + 2.0, sheet_height + 4.0)
}

fn glow(pen: Pen, x: F64, progress: F64) {
  pen.fill_style = "rgb(255 205 70 / {0.3 * (progress * pi).sin()})"
  for reach in [3.0, 8.0, 16.0, 28.0] { pen.fill_rect(x - reach, top, 2.0 * reach, sheet_height) }
}

// Each seam gets tape near its top and its bottom, a little askew, as if it were stuck on by hand.
fn tape_seam(pen: Pen, seam: Int, x: F64, strip: F64, progress: F64) {
  for end in [-1.0, 1.0] {
    wobble = (F64(seam) * 12.9 + end * 4.1).sin()
    pen.save()
    pen.translate(x, end * (282.0 + 26.0 * wobble))
    pen.rotate(0.22 * (wobble * 7.0).sin())
    height = (1.0 - progress * 2.0).clamp(0.0, 1.0)
    pen.global_alpha = 1.0 - height
    pen.scale(1.0 + 2.0 * height, 1.0 + 2.0 * height)
    tape(pen, min(strip * 0.45, 44.0))
    pen.restore()
  }
}

fn tape(pen: Pen, half_length: F64) {
  pen.begin_path()
  for end in [1.0, -1.0] {
    for tooth in 0..=6 {
      pen.line_to(end * (half_length - F64(tooth % 2) * 4.0), end * (F64(tooth) * 6.0 - 18.0))
    }
  }

  pen.close_path()
  pen.fill_style = "rgb(255 226 130 / 0.62)"
  pen.fill()
  pen.stroke_style = "rgb(140 100 20 / 0.45)"
  pen.line_width = 1.5
  pen.stroke()
}

fn paint_scrap(pen: Pen, scrap: Scrap) {
  pen.save()
  pen.translate(scrap.x, scrap.y)
  pen.rotate(scrap.angle)
  pen.fill_style = "hsl({scrap.hue} 85% 66%)"
  pen.fill_rect(-4, -20, 8, 40)
  pen.restore()
}
