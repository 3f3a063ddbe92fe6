// Carries the pieces from where they lay before a move to where they lie after it.
import math { pi }
import /site/src/art/brush { sheet_height }
import /site/src/rules/attempt { Turn }
import /site/src/rules/piece { Piece }
import ./easing { eased, hump, mix, stage, staggered }
import ./layout { Placed, Side, desk_height, desk_width, piece_width, strip_width }

// To pass each other, the two parts shrink into an upper and a lower lane.
const lane_scale = 0.52
const lane_y = 215.0

type Trip { from: Placed, to_x: F64 }

// `landed` is the row after the move, in which some of the pieces have been taped to others.
pub fn in_flight(turn: Turn, landed: [Placed], progress: F64) -> List<Placed> {
  strip_count = turn.before.strip_count
  trips = layout.parted(turn.before, F64(turn.move.gap))
    .map(from => Trip { from, to_x: landing_x(from.piece, landed, strip_count) })
  match turn.move.shuffle {
    :cut => cutting(trips, progress)
    :riffle => riffling(trips, progress)
    :reverse_left => reversing(trips, :left, strip_count, progress)
    :reverse_right => reversing(trips, :right, strip_count, progress)
  }
}

fn landing_x(piece: Piece, landed: [Placed], strip_count: Int) -> F64 {
  home =
    landed.first_where(place => place.piece.holds(piece.first)) else panic("a strip is missing")
  strips_from_middle = F64(piece.first + piece.last - home.piece.first - home.piece.last) / 2.0
  direction = if home.piece.is_upside_down { -1.0 } else { 1.0 }
  home.x + direction * strips_from_middle * strip_width(strip_count)
}

fn lane_of(place: Placed) -> F64 {
  if place.side == Side.left { -lane_y } else { lane_y }
}

fn cutting(trips: [Trip], progress: F64) -> List<Placed> {
  lift = eased(stage(progress, 0.0, 0.35)) - eased(stage(progress, 0.65, 1.0))
  scale = mix(1.0, lane_scale, lift)
  trips.map(trip => {
    x = mix(trip.from.x, trip.to_x, eased(stage(progress, 0.2, 0.8)))
    Placed { ..trip.from, x: x * scale, y: lane_of(trip.from) * lift, scale }
  })
}

// The parts line up one above the other, and then let their pieces fall in the riffle's order.
fn riffling(trips: [Trip], progress: F64) -> List<Placed> {
  lift = eased(stage(progress, 0.0, 0.3))
  var placed = List<Placed>()
  for i, trip in trips.sorted_by(trip => trip.to_x) {
    from = trip.from
    part = trips.filter(other => other.from.side == from.side)
    waiting_x = (from.x - part[0].from.x) * lane_scale - 60.0
    fall = eased(staggered(stage(progress, 0.3, 1.0), i, trips.size, 0.4))
    placed.push(Placed {
      ..from,
      x: mix(mix(from.x, waiting_x, lift), trip.to_x, fall),
      y: lane_of(from) * lift * (1.0 - fall),
      angle: lane_of(from) / lane_y * 0.25 * hump(fall),
      scale: mix(1.0, lane_scale, lift * (1.0 - fall)),
    })
  }

  // What's still in the hands is above what has fallen.
  placed.sorted_by(place => -place.scale)
}

fn reversing(trips: [Trip], side: Side, strip_count: Int, progress: F64) -> List<Placed> {
  still = trips
    .filter(trip => trip.from.side != side)
    .map(trip => Placed { ..trip.from, x: mix(trip.from.x, trip.to_x, eased(progress)) })
  still + spinning(trips.filter(trip => trip.from.side == side), strip_count, eased(progress))
}

// The part spins about its middle, and shrinks and shifts as much as it must to stay on the desk.
fn spinning(part: [Trip], strip_count: Int, progress: F64) -> List<Placed> {
  (first, last) = (part[0].from, part[part.size - 1].from)
  left = first.x - piece_width(first.piece, strip_count) / 2.0
  width = last.x + piece_width(last.piece, strip_count) / 2.0 - left
  middle = left + width / 2.0

  angle = pi * progress
  (sin, cos) = (angle.sin(), angle.cos())
  scale = min(1.0, (desk_height - 20.0) / (width * sin + sheet_height * cos.abs()))
  room = max(0.0, desk_width - (width * cos.abs() + sheet_height * sin) * scale) / 2.0
  part.map(trip => {
    reach = (trip.from.x - middle) * scale
    pivot = mix(middle, trip.to_x + trip.from.x - middle, progress)
    shift = middle.clamp(-room, room) - middle
    Placed { ..trip.from, x: pivot + shift + reach * cos, y: reach * sin, angle, scale, side: none }
  })
}
