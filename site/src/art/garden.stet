// A flowering vine overhead, and a meadow below.
import browser
import math { tau }
import random { Rng }
import ./brush { Pen, Wave, at, between, disc, line, oval, sheet_height, sheet_width }

const stem_green = "#4c7a4a"

pub fn decorate(pen: Pen, edit rng: Rng) {
  brush.wash(pen, ["#fbdde0", "#fff6e3", "#dcf0d6"])
  vine(pen, Wave(edit rng, 68.0, 38.0, 520.0), edit rng)
  Wave(edit rng, 628.0, 36.0, 820.0).fill_below(pen, "#bfdca3")
  Wave(edit rng, 668.0, 24.0, 560.0).fill_below(pen, "#8fbf7f")
  meadow(pen, edit rng)
  Wave(edit rng, 706.0, 12.0, 380.0).fill_below(pen, stem_green)
}

fn vine(pen: Pen, path: Wave, edit rng: Rng) {
  for i in 0..42 {
    x = F64(i) * 29.0 + between(edit rng, -6.0, 6.0)
    angle = between(edit rng, 0.6, 1.3) * if i % 2 == 0 { 1.0 } else { -1.0 }
    color =
      "hsl({between(edit rng, 90.0, 150.0).round()} 34% {between(edit rng, 44.0, 62.0).round()}%)"
    at(
      pen,
      x,
      path.y_at(x),
      () => leaf(pen, color),
      angle: angle,
      scale: between(edit rng, 0.7, 1.1),
    )
  }

  path.stroke(pen, stem_green, 5.0)
  for i in 0..8 {
    x = F64(i) * 150.0 + between(edit rng, 30.0, 130.0)
    at(pen, x, path.y_at(x), () => blossom(pen, petal_color(x), 5), angle: x, scale: 1.3)
  }
}

fn meadow(pen: Pen, edit rng: Rng) {
  for i in 0..24 {
    x = F64(i) * 50.0 + between(edit rng, 0.0, 50.0)
    y = between(edit rng, 592.0, 676.0)
    root = x + between(edit rng, -18.0, 18.0)
    line(pen, stem_green, 3.0, [(x, y), (root, sheet_height)])
    at(
      pen,
      (x + root) / 2.0,
      (y + sheet_height) / 2.0,
      () => leaf(pen, "#5f9a5c"),
      angle: -0.8,
      scale: 0.55,
    )
    (color, petal_count) = if i % 3 == 0 { ("white", 9) } else { (petal_color(x), 6) }
    at(
      pen,
      x,
      y,
      () => blossom(pen, color, petal_count),
      angle: x,
      scale: between(edit rng, 0.7, 1.2),
    )
  }
}

// The flowers go from violet on the left to orange on the right.
fn petal_color(x: F64) -> Text { "hsl({(270.0 + x / sheet_width * 120.0).round()} 72% 66%)" }

fn leaf(pen: Pen, color: Str) {
  pen.begin_path()
  pen.move_to(0, 0)
  pen.quadratic_curve_to(18, -20, 48, 0)
  pen.quadratic_curve_to(18, 20, 0, 0)
  pen.fill_style = color
  pen.fill()
  line(pen, "rgb(255 255 255 / 0.4)", 1.5, [(4.0, 0.0), (38.0, 0.0)])
}

fn blossom(pen: Pen, color: Str, petal_count: Int) {
  for i in 0..petal_count {
    angle = F64(i) / F64(petal_count) * tau
    oval(pen, color, 13.0 * angle.cos(), 13.0 * angle.sin(), 11.0, 42.0 / F64(petal_count), angle)
  }

  disc(pen, "#f8cf4e", 0.0, 0.0, 6.5)
}
