// The state of one letter that's being mended.
import browser
import /site/src/art/sheet { draw_sheet }
import /site/src/desk/scene
import /site/src/letters/letter { Letter }
import /site/src/rules/attempt { Attempt }
import /site/src/rules/moves { Move, Shuffle }
import ./words

pub helper session(letter: Letter) {
  pub var sheet = draw_sheet(letter)
  pub var puzzle = letter.shred()
  pub var attempt = Attempt(@puzzle.start())
  pub var gap = @attempt.row.pieces.size / 2
  pub var message = words.opening

  pub live row = @attempt.row
  pub live last_gap = @row.pieces.size - 1
  pub live picture = scene.choosing(@row, F64(@gap))

  pub fn move_scissors(to: Int) { @gap = max(1, min(to, @last_gap)) }

  pub fn play(shuffle: Shuffle) {
    if not @attempt.play(Move { shuffle, gap: @gap }) { return }
    @message = words.outcome(@attempt.turns[@attempt.turns.size - 1])
    move_scissors(@gap)
  }
}
