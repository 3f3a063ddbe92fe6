// The state of one letter that's being mended.
import browser
import /site/src/art/sheet { draw_sheet }
import /site/src/desk/animator { animator, glide }
import /site/src/desk/layout
import /site/src/desk/motion
import /site/src/desk/scene
import /site/src/letters/letter { Letter }
import /site/src/rules/attempt { Attempt }
import /site/src/rules/moves { Move, Shuffle }
import ./words

pub helper session(letter: Letter) {
  pub var sheet = draw_sheet(letter)
  pub var puzzle = letter.shred()
  pub var attempt = Attempt(@puzzle.start())
  pub var gap = @attempt.row.pieces.size / 2
  pub var message = words.opening

  live animation = animator()
  live scissors = glide(F64(@gap))

  pub live row = @attempt.row
  pub live last_gap = @row.pieces.size - 1
  pub live picture = @animation.picture else scene.choosing(@row, @scissors.value)

  task deal { @animation.start([:deal(@row, @gap)]) }

  pub fn move_scissors(to: Int) {
    if play.running or @row.is_whole() { return }
    @animation.stop()
    @gap = layout.gap_within(@row, to)
  }

  // The move only counts once its pieces have landed, so the score doesn't give away the tape.
  pub action play(shuffle: Shuffle) {
    skip if running

    var next = @attempt
    if not next.play(Move { shuffle, gap: @gap }) { return }
    turn = next.turns[next.turns.size - 1]
    @animation.start([:shuffle(turn)])
    await @animation.finished()

    @attempt = next
    @gap = layout.gap_within(@row, @gap)
    @message = words.outcome(turn)
    @animation.start(motion.flourishes(turn))
  }
}
