// A striped border, a stamp, and a paper plane that flies over a town.
import browser
import math { tau }
import random { Rng }
import ./brush { Pen, Wave, at, between, disc, line, polygon, sheet_height, sheet_width, stroke }

const red = "#cf4a41"
const blue = "#35609f"
const cream = "#fdf7e7"
const postal_ink = "rgb(60 60 80 / 0.55)"
const border_width = 18.0

pub fn decorate(pen: Pen, edit rng: Rng) {
  brush.wash(pen, ["#fbe9c6", cream, "#dcecf3"])
  Wave(edit rng, 610.0, 40.0, 900.0).fill_below(pen, "#b9d3c4")
  town(pen, edit rng)
  Wave(edit rng, 678.0, 16.0, 640.0).fill_below(pen, "#5f9486")
  flight(pen, Wave(edit rng, 84.0, 40.0, 560.0))
  at(pen, 1104.0, 104.0, () => stamp(pen), angle: 0.08)
  at(pen, 1024.0, 96.0, () => postmark(pen))
  border(pen)
}

fn town(pen: Pen, edit rng: Rng) {
  var x = 10.0
  while x < sheet_width {
    width = between(edit rng, 56.0, 96.0)
    top = between(edit rng, 612.0, 656.0)
    color = "hsl({(350.0 + x * 0.19).round()} 52% {between(edit rng, 64.0, 76.0).round()}%)"
    at(pen, x, top, () => house(pen, color, width))
    x += width + between(edit rng, 4.0, 26.0)
  }
}

fn house(pen: Pen, color: Str, width: F64) {
  pen.fill_style = color
  pen.fill_rect(0, 0, width, 110)
  polygon(pen, "#7a5560", [(-5.0, 0.0), (width / 2.0, -width * 0.34), (width + 5.0, 0.0)])
  pen.fill_style = cream
  for share in [0.2, 0.6] { pen.fill_rect(width * share, 11, width * 0.2, 16) }
}

fn flight(pen: Pen, route: Wave) {
  plane_x = 900.0
  pen.set_line_dash([14, 12])
  line(pen, red, 4.5, List.filled_by(86, i => (F64(i) * 10.0, route.y_at(F64(i) * 10.0))))
  pen.set_line_dash(List<F64>())
  heading = (route.y_at(plane_x) - route.y_at(plane_x - 40.0)).atan2(40.0)
  at(pen, plane_x, route.y_at(plane_x), () => plane(pen), angle: heading)
}

fn plane(pen: Pen) {
  polygon(pen, "#27487a", [(48.0, 0.0), (-30.0, 2.0), (-34.0, 22.0)])
  polygon(pen, "#7fa6d8", [(48.0, 0.0), (-44.0, -30.0), (-28.0, 0.0)])
  polygon(pen, blue, [(48.0, 0.0), (-24.0, 6.0), (-16.0, 30.0)])
}

fn stamp(pen: Pen) {
  for i in 0..8 {
    along = -49.0 + F64(i) * 14.0
    for side in [-1.0, 1.0] {
      disc(pen, "white", along, side * 52.0, 6.0)
      disc(pen, "white", side * 52.0, along, 6.0)
    }
  }

  pen.fill_rect(-52, -52, 104, 104)
  pen.fill_style = red
  pen.fill_rect(-43, -43, 86, 86)
  for side in [-1.0, 1.0] { disc(pen, cream, side * 13.0, -9.0, 15.0) }
  polygon(pen, cream, [(-25.0, 0.0), (0.0, -9.0), (25.0, 0.0), (0.0, 27.0)])
}

fn postmark(pen: Pen) {
  for radius in [44, 35] {
    pen.begin_path()
    pen.arc(0, 0, radius, 0, tau)
    stroke(pen, postal_ink, 2.5)
  }

  for y in [-18.0, 0.0, 18.0] {
    bars = List.filled_by(30, i => (F64(i) * 5.0 - 20.0, y + 4.0 * (F64(i) * 0.6).sin()))
    line(pen, postal_ink, 2.5, bars)
  }
}

fn border(pen: Pen) {
  pen.save()
  pen.begin_path()
  pen.rect(0, 0, sheet_width, sheet_height)
  pen.rect(
    border_width,
    border_width,
    sheet_width - 2.0 * border_width,
    sheet_height - 2.0 * border_width,
  )
  pen.clip(:evenodd)
  pen.fill_style = cream
  pen.fill()
  for i in 0..30 {
    x = F64(i) * 67.0
    line(pen, if i % 2 == 0 { red } else { blue }, 27.0, [
      (x, 0.0),
      (x - sheet_height, sheet_height),
    ])
  }

  pen.restore()
}
