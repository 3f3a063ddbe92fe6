// Holds the game that's being played, and saves each change to it. No other file can assign to the
// var, and this one only takes it from what was saved and changes it by Game's methods, so what's
// proved of those holds of the page.
import /site/src/letters/letter { Letter }
import /site/src/results/finish { Finish }
import /site/src/rules/moves { Move }
import /site/src/saving/saved
import ./game { Game }

// A change is overtaken if it would cost tape that another tab has saved. It's then dropped, and
// the game becomes that tab's.
pub type Outcome = done | refused | overtaken

pub helper keeper(letter: Letter) {
  pub var game = saved.journal.game(letter)

  // This is settled as the letter is mended, whatever another tab goes on to do.
  var is_first_try = was_first_try(@game)

  pub live finish: Finish? = if @game.attempt.row.is_whole() {
    Finish {
      moves: @game.attempt.moves(),
      hint_count: @game.hint_count,
      is_first_try: @is_first_try,
    }
  } else {
    none
  }

  // Opening a letter is what puts it in the mailbag.
  task arrive { saved.open(letter) }

  pub fn play(move: Move) -> Outcome {
    if not @game.play(move) { return :refused }
    if @game.attempt.row.is_whole() { @is_first_try = saved.finish(@game) }
    save()
  }

  pub fn undo() -> Outcome {
    if @game.undo() { save() } else { :refused }
  }

  pub fn count_hint() {
    @game.count_hint()
    saved.record_hints(@game)
  }

  pub fn start_over() -> Outcome {
    saved.start_over(@game)
    @game.start_over()
    save()
  }

  pub fn try_again() -> Outcome {
    saved.try_again(@game)
    @game.try_again()
    save()
  }

  // Gives whether that's a different game.
  pub fn take_up_saved() -> Bool {
    before = replace(edit @game, saved.journal.game(letter))
    @is_first_try = was_first_try(@game)
    @game != before
  }

  fn save() -> Outcome {
    if saved.record(@game) { return :done }
    _ = take_up_saved()
    :overtaken
  }
}

fn was_first_try(game: Game) -> Bool {
  saved.card(game.letter).was_first_try(game.attempt.moves(), game.hint_count)
}
