import /site/src/letters/built_in { built_in_letters }
import /site/src/rules/moves { Move, Shuffle }
import /site/src/rules/shredder

// Where each strip's middle is, and whether it's upright, in the order of the original letter.
fn strip_positions(picture: Scene) -> List<(Int, Int, Bool)> {
  var found = List<(Int, (Int, Int, Bool))>()
  for place in picture.placed {
    angle = place.angle + if place.piece.is_upside_down { pi } else { 0.0 }
    for strip in place.piece.first..=place.piece.last {
      from_middle = F64(strip) - F64(place.piece.first + place.piece.last) / 2.0
      reach = from_middle * layout.strip_width(picture.strip_count) * place.scale
      (x, y) = (place.x + reach * angle.cos(), place.y + reach * angle.sin())
      found.push((strip, (whole(x), whole(y), angle.cos() > 0.0)))
    }
  }

  found.sorted_by(entry => entry.0).map(entry => entry.1)
}

// The odd offset keeps a rounding error from tipping a half one way or the other.
fn whole(x: F64) -> Int { (x + 0.0123).round().to_int_clamped(-9999, 9999) }

test "no strip jumps at the start or the end of a move" (seed: u8, choices: List<(Shuffle, u8)>) {
  set_time_limit(120s)
  var before = shredder.shred(8, seed).start()
  for (shuffle, gap) in choices {
    move = Move { shuffle, gap: gap % before.pieces.size }
    if not before.allows(move) { continue }
    turn = Turn { before, move, after: before.after(move) }
    var shown = scene.choosing(before, F64(move.gap))
    for motion in [Motion.shuffle(turn)] + flourishes(turn) {
      expect strip_positions(motion.scene_at(0.0)) == strip_positions(shown)
      expect strip_positions(motion.scene_at(0.5)).size == 8
      shown = motion.scene_at(1.0)
    }

    at_rest = scene.choosing(turn.after, F64(layout.gap_within(turn.after, move.gap)))
    expect strip_positions(shown) == strip_positions(at_rest)
    before = turn.after
  }
}

test "shredding starts from the letter as it was written, and ends at the puzzle's row" {
  row = shredder.shred(12, 1).start()
  uncut = List.filled_by(12, strip => (strip * 100 - 550, 0, true))
  expect strip_positions(Motion.shred(row).scene_at(0.0)) == uncut
  expect strip_positions(Motion.shred(row).scene_at(1.0)) == strip_positions(scene.resting(row))
}

fn expect_pieces_of(row: Row, motion: Motion) {
  for step in 0..=20 {
    picture = motion.scene_at(F64(step) / 20.0)
    expect picture.strip_count == row.strip_count
    expect picture.placed.map(place => place.piece).sorted_by(piece => piece.first)
      == row.pieces.sorted_by(piece => piece.first)
  }
}

test "at each size, every motion carries just the row's pieces, and lands them in place" {
  set_time_limit(120s)
  solution = each(built_in_letters).shred().solution
  expect_pieces_of(solution.start, :shred(solution.start))
  expect_pieces_of(solution.row, :celebrate(solution.row))
  for turn in solution.turns {
    expect_pieces_of(turn.before, :deal(turn.before, turn.move.gap))
    expect_pieces_of(turn.before, :shuffle(turn))
    expect_pieces_of(turn.after, :tape(turn))
    expect strip_positions(Motion.shuffle(turn).scene_at(1.0))
      == strip_positions(Motion.tape(turn).scene_at(0.0))
  }
}
