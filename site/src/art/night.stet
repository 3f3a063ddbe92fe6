// A long constellation and the moon, over mountains and pines.
import browser
import random { Rng }
import ./brush { Pen, Wave, at, between, disc, line, polygon, sheet_height, sheet_width }

const gold = "#f6d98a"

pub fn decorate(pen: Pen, edit rng: Rng) {
  brush.wash(pen, ["#5b2f6b", "#2b2f73", "#15507a"])
  for _ in 0..170 {
    (x, y) = (between(edit rng, 0.0, sheet_width), between(edit rng, 0.0, 600.0))
    disc(pen, "rgb(255 255 255 / 0.45)", x, y, between(edit rng, 0.6, 1.9))
  }

  constellation(pen, zigzag(edit rng, 26.0, 132.0))
  at(pen, between(edit rng, 880.0, 1100.0), 84.0, () => moon(pen))
  mountains(pen, zigzag(edit rng, 566.0, 660.0))
  forest(pen, Wave(edit rng, 690.0, 22.0, 520.0), edit rng)
}

// Points right across the sheet, which are high and low by turns.
fn zigzag(edit rng: Rng, top: F64, bottom: F64) -> List<(F64, F64)> {
  List.filled_by(13, i => {
    inset = between(edit rng, 0.0, (bottom - top) * 0.45)
    (
      F64(i) * 108.0 - between(edit rng, 0.0, 64.0),
      if i % 2 == 0 { top + inset } else { bottom - inset },
    )
  })
}

fn constellation(pen: Pen, stars: [(F64, F64)]) {
  line(pen, "rgb(246 217 138 / 0.75)", 3.0, stars)
  for i, (x, y) in stars {
    at(pen, x, y, () => star(pen), scale: 0.9 + F64(i % 3) * 0.3)
  }
}

fn star(pen: Pen) {
  disc(pen, "rgb(246 217 138 / 0.2)", 0.0, 0.0, 12.0)
  polygon(pen, gold, [(0.0, -16.0), (4.0, 0.0), (0.0, 16.0), (-4.0, 0.0)])
  polygon(pen, gold, [(-16.0, 0.0), (0.0, 4.0), (16.0, 0.0), (0.0, -4.0)])
}

fn moon(pen: Pen) {
  for radius in [100.0, 74.0] { disc(pen, "rgb(255 244 210 / 0.1)", 0.0, 0.0, radius) }
  disc(pen, "#fdf2cf", 0.0, 0.0, 52.0)
  for (x, y, radius) in [(-16.0, -14.0, 11.0), (18.0, 8.0, 8.0), (-6.0, 26.0, 6.0)] {
    disc(pen, "#e8d9ab", x, y, radius)
  }
}

fn mountains(pen: Pen, ridge: [(F64, F64)]) {
  polygon(pen, "rgb(170 170 235 / 0.5)", ridge + [(sheet_width, sheet_height), (0.0, sheet_height)])
  line(pen, "#e4e4fb", 4.0, ridge)
}

fn forest(pen: Pen, ground: Wave, edit rng: Rng) {
  for _ in 0..36 {
    x = between(edit rng, 0.0, sheet_width)
    at(pen, x, ground.y_at(x), () => pine(pen), scale: between(edit rng, 0.6, 1.15))
  }

  ground.fill_below(pen, "#171a3d")
}

fn pine(pen: Pen) {
  for (base, half) in [(6.0, 19.0), (-12.0, 15.0), (-27.0, 10.0)] {
    polygon(pen, "#171a3d", [(-half, base), (0.0, base - half * 1.9), (half, base)])
  }
}
