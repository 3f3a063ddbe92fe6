// Clouds and gulls, over a sea with boats and a lighthouse.
import browser
import random { Rng }
import ./brush { Pen, Wave, at, between, disc, line, oval, polygon, stroke }

const coral = "#e2604f"
const navy = "#24506e"

pub fn decorate(pen: Pen, edit rng: Rng) {
  brush.wash(pen, ["#ffd9b0", "#fdf1dc", "#c8e9f2"])
  sky(pen, edit rng)
  horizon = Wave(edit rng, 622.0, 20.0, 700.0)
  at(pen, 1140.0, 640.0, () => lighthouse(pen))
  horizon.fill_below(pen, "#8fd0d6")
  horizon.stroke(pen, "white", 4.0)
  for i, color in [coral, "#f2b63d", navy] {
    x = F64(i) * 320.0 + between(edit rng, 130.0, 290.0)
    at(pen, x, 658.0, () => boat(pen, color), angle: between(edit rng, -0.1, 0.1), scale: 0.95)
  }

  for (level, length, color) in [(672.0, 430.0, "#4fa9bf"), (702.0, 310.0, "#2b7699")] {
    swell = Wave(edit rng, level, 15.0, length)
    swell.fill_below(pen, color)
    swell.stroke(pen, "rgb(255 255 255 / 0.7)", 3.0)
  }
}

fn sky(pen: Pen, edit rng: Rng) {
  for radius in [170.0, 130.0, 94.0] { disc(pen, "rgb(255 170 80 / 0.2)", 120.0, 70.0, radius) }
  disc(pen, "#ffb347", 120.0, 70.0, 60.0)
  for i in 0..4 {
    (x, y) = (F64(i) * 270.0 + between(edit rng, 200.0, 320.0), between(edit rng, 70.0, 130.0))
    at(pen, x, y, () => cloud(pen), scale: between(edit rng, 0.8, 1.2))
  }

  bunting(pen, Wave(edit rng, 30.0, 24.0, 610.0))
  for i in 0..5 {
    (x, y) = (F64(i) * 190.0 + between(edit rng, 260.0, 380.0), between(edit rng, 108.0, 146.0))
    at(pen, x, y, () => gull(pen), angle: between(edit rng, -0.3, 0.3))
  }
}

fn bunting(pen: Pen, string: Wave) {
  for i in 0..28 {
    (left, right) = (F64(i) * 43.0, F64(i) * 43.0 + 34.0)
    middle = (left + right) / 2.0
    corners = [
      (left, string.y_at(left)),
      (right, string.y_at(right)),
      (middle, string.y_at(middle) + 38.0),
    ]
    polygon(pen, "hsl({i * 47} 62% 60%)", corners)
  }

  string.stroke(pen, navy, 3.0)
}

fn cloud(pen: Pen) {
  oval(pen, "white", 0.0, 6.0, 84.0, 17.0, 0.0)
  disc(pen, "white", -24.0, -10.0, 28.0)
  disc(pen, "white", 20.0, -6.0, 22.0)
}

fn gull(pen: Pen) {
  pen.begin_path()
  pen.move_to(-22, -4)
  pen.quadratic_curve_to(-8, -14, 0, 0)
  pen.quadratic_curve_to(8, -14, 22, -4)
  stroke(pen, navy, 3.0)
}

fn boat(pen: Pen, color: Str) {
  polygon(pen, "white", [(-4.0, -96.0), (-4.0, -22.0), (-54.0, -22.0)])
  polygon(pen, color, [(4.0, -88.0), (46.0, -22.0), (4.0, -22.0)])
  line(pen, navy, 3.0, [(0.0, -100.0), (0.0, -14.0)])
  polygon(pen, "#8a5a3c", [(-62.0, -16.0), (64.0, -16.0), (42.0, 14.0), (-46.0, 14.0)])
}

fn lighthouse(pen: Pen) {
  for band in 0..4 {
    (bottom, half) = (F64(band) * -24.0, 24.0 - F64(band) * 2.5)
    corners = [
      (-half, bottom),
      (half, bottom),
      (half - 2.5, bottom - 24.0),
      (2.5 - half, bottom - 24.0),
    ]
    polygon(pen, if band % 2 == 0 { "white" } else { coral }, corners)
  }

  disc(pen, "#ffd75e", 0.0, -105.0, 11.0)
  polygon(pen, navy, [(-17.0, -111.0), (0.0, -128.0), (17.0, -111.0)])
  oval(pen, "#6f7d86", 0.0, 4.0, 66.0, 30.0, 0.0)
}
