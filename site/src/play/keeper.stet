// Holds the game that's being played, and saves each change to it. No other file can assign to the
// var, and this one changes it only by Game's methods, so what's proved of those holds of the page.
import /site/src/letters/letter { Letter }
import /site/src/rules/moves { Move }
import /site/src/saving/saved
import ./game { Game }

pub helper keeper(letter: Letter) {
  pub var game = saved.journal.game(letter)

  // Opening a letter is what puts it in the mailbag.
  task arrive { saved.record(@game) }

  pub fn play(move: Move) {
    if @game.play(move) { saved.record(@game) }
  }

  pub fn undo() -> Bool {
    if not @game.undo() { return false }
    saved.record(@game)
    true
  }

  pub fn count_hint() {
    @game.count_hint()
    saved.record_hints(@game)
  }

  pub fn start_over() {
    saved.start_over(letter)
    @game.start_over()
    saved.record(@game)
  }

  pub fn try_again() {
    saved.try_again(letter)
    @game.try_again()
    saved.record(@game)
  }
}
