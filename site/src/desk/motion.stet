// Each animation, as a function from its progress to a scene.
import math { pi }
import random
import /site/src/rules/attempt { Turn }
import /site/src/rules/row { Row }
import ./easing { eased, hump, mix, stage, staggered }
import ./layout { desk_height, desk_width }
import ./scene { Scene, Scrap }
import ./shuffling

pub type Motion =
  | shred(Row)
  | deal(row: Row, gap: Int)
  | shuffle(Turn)
  | tape(Turn)
  | celebrate(Row)

// What follows a move once its pieces have landed.
pub fn flourishes(turn: Turn) -> List<Motion> {
  if turn.after.is_whole() { return [:tape(turn), :celebrate(turn.after)] }
  if turn.join_count() > 0 { [:tape(turn)] } else { [] }
}

pub fn Motion.milliseconds(self) -> F64 {
  match self {
    :shred(_) => 2200.0
    :deal(_, _) => 800.0
    :shuffle(turn) => if turn.move.shuffle == :riffle { 1250.0 } else { 850.0 }
    :tape(turn) => 450.0 + 90.0 * F64(turn.join_count())
    :celebrate(_) => 2200.0
  }
}

pub fn Motion.scene_at(self, progress: F64) -> Scene {
  match self {
    :shred(row) => shredding(row, progress)
    :deal(row, gap) => dealing(scene.choosing(row, F64(gap)), progress)
    :shuffle(turn) => Scene {
      strip_count: turn.before.strip_count,
      placed: shuffling.in_flight(turn, landed(turn).placed, progress),
    }
    :tape(turn) => taping(turn, progress)
    :celebrate(row) => celebrating(row, progress)
  }
}

fn landed(turn: Turn) -> Scene {
  if turn.after.is_whole() { return scene.resting(turn.after) }
  scene.choosing(turn.after, F64(layout.gap_within(turn.after, turn.move.gap)))
}

// The sheet falls into strips, which then scatter to their places in the row.
fn shredding(row: Row, progress: F64) -> Scene {
  count = row.strip_count
  var picture = scene.resting(row)
  for edit place in picture.placed {
    strip = place.piece.first
    slit = layout.spacing(count) * eased(stage(progress, 0.0, 0.2))
    home_x = (F64(strip) - F64(count - 1) / 2.0) * (layout.strip_width(count) + slit)
    flight = eased(staggered(stage(progress, 0.3, 1.0), strip, count, 0.6))
    place.x = mix(home_x, place.x, flight)
    place.y = 170.0 * hump(flight) * (F64(strip) * 2.4).sin()
    place.scale = 1.0 - 0.45 * hump(flight)
    if place.piece.is_upside_down { place.angle = pi * (flight - 1.0) }
  }

  picture
}

fn dealing(dealt: Scene, progress: F64) -> Scene {
  var placed = copy dealt.placed
  for i, edit place in placed {
    to_go = 1.0 - eased(staggered(progress, i, dealt.placed.size, 0.5))
    place.y = -desk_height * to_go
    place.angle = 0.3 * to_go * (F64(i) * 2.4).sin()
  }

  Scene { strip_count: dealt.strip_count, placed }
}

fn taping(turn: Turn, progress: F64) -> Scene {
  seams = turn.new_seams()
  var picture = landed(turn)
  for i, seam in seams {
    picture.fresh_tape[seam] = staggered(progress, i, seams.size, 0.7)
  }

  picture
}

fn celebrating(row: Row, progress: F64) -> Scene {
  var picture = scene.choosing(row, 1.0)
  rise = eased(stage(progress, 0.0, 0.4))
  edit letter = picture.placed[0]
  dip = if letter.piece.is_upside_down { 0.42 * hump(rise).sqrt() } else { 0.0 }
  letter.angle *= rise
  letter.scale = mix(1.0, letter.scale, rise) - dip
  picture.confetti = confetti(progress)
  picture
}

// Scraps are thrown up from below the desk's edge, and fall back out of sight.
fn confetti(progress: F64) -> List<Scrap> {
  var rng = random.new(1)
  List.filled_by(90, i => {
    flight = staggered(progress, i, 90, 0.7)
    spread = (rng.float() - 0.5) * (desk_width - 60.0)
    height = desk_height * (0.45 + 0.55 * rng.float())
    Scrap {
      x: spread * mix(0.3, 1.0, flight),
      y: desk_height / 2.0 + 30.0 - height * 4.0 * flight * (1.0 - flight),
      angle: (rng.float() - 0.5) * 24.0 * flight,
      hue: rng.below(360),
    }
  })
}
