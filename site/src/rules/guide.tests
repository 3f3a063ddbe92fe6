import ./attempt { Attempt }
import ./moves { Shuffle }
import ./shredder

fn follow(edit guide: Guide, edit attempt: Attempt) {
  for _ in 0..40 {
    move = guide.next_move(attempt.row) else return
    expect attempt.play(move)
  }
}

test "hints mend the letter after any wrong turns, and in par from the start" (
  seed: u8,
  wrong_turns: List<(Shuffle, u8)>,
) {
  set_time_limit(120s)
  puzzle = shredder.shred(12, seed)
  var guide = Guide(puzzle)
  var lost = Attempt(puzzle.start())
  for (shuffle, gap) in wrong_turns { _ = lost.play(Move { shuffle, gap: gap % 12 }) }
  follow(edit guide, edit lost)
  expect lost.row.is_whole()

  var fresh = Attempt(puzzle.start())
  follow(edit guide, edit fresh)
  expect fresh.row.is_whole() and fresh.turns.size == puzzle.par()
}
