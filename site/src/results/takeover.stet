// Takes a line that's being watched from the scoreboard to the solver's own game.
import icons { Icon }
import router
import widgets/dialog
import /site/src/letters/letter { Letter }
import /site/src/places
import /site/src/replay/replay { replay }
import /site/src/saving/saved
import ./scorecard { Line }
import ./words

// What the game's screen says as it opens. It isn't saved, so it's only said once.
var news: Text? = none

pub fn take_news() -> Text? { @news.take() }

// The marked move's position is also how many moves came before it.
pub view TakeOverButton(letter: Letter, line: Line, position: Int, showing: replay) {
  action take_over(move_count: Int) {
    skip if running

    while not saved.take_over(letter, line, move_count) {
      if not showing.is_paused { showing.toggle_pause() }
      if not await dialog.confirm(
        "Give up your game?",
        detail: words.giving_up,
        accept: "Take over",
      ) {
        return
      }

      saved.start_over(saved.journal.game(letter))
    }

    @news = words.taken_over(line.score.player, move_count)
    router.push(places.address_of(letter))
  }

  <button disabled={position == 0} on.click={take_over(position)}>
    <Icon name={icons.scissors}/>"Take over from here"
  </button>
}
