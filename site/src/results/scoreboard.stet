// The screen that ranks a letter's results.
import router
import widgets/dialog
import /site/src/frame { Frame }
import /site/src/letters/letter { Letter }
import /site/src/places
import /site/src/replay/replay { replay }
import /site/src/saving/saved
import ./ranking { Ranking }
import ./report { CheckedReport }
import ./scorecard { Line, Score }
import ./stage { Stage }
import ./words

// The address is replaced, or a reload would bring the result back after it had been removed.
pub view Arrival(checked: CheckedReport) {
  task arrive {
    saved.receive(checked)
    router.replace(places.address_of_scoreboard(checked.report.letter))
  }
}

pub view Scoreboard(letter: Letter) {
  var puzzle = letter.shred()
  var chosen: Score? = none

  live card = saved.card(letter)
  live lines = @card.lines(@puzzle)
  live showing = replay()
  live watched: Line? = if @card.is_revealed {
    @lines.first_where(line => line.score == @chosen)
  } else {
    none
  }

  task arrive { saved.open_scoreboard(letter, @puzzle) }

  // The line may be removed or bettered while it's being watched, here or in another tab.
  task drop_if_gone {
    run while @chosen is not none and @watched is none

    stop_watching()
  }

  action watch(line: Line) {
    skip if running

    if not @card.is_revealed {
      if not await dialog.confirm("Watch this result?", detail: words.spoiler, accept: "Watch") {
        return
      }

      saved.give_away(letter)
    }

    @chosen = line.score
    @showing.start(line.attempt)
    Window.focus("pause")
    Window.scroll_into_view("stage")
  }

  fn stop_watching() {
    if @lines.find_where(line => line.score == @chosen) is some(i) { Window.focus("watch-{i + 1}") }
    @showing.stop()
    @chosen = none
  }

  action remove(name: Text) {
    skip if running

    detail = "You’ll need its link to see it again."
    if await dialog.confirm(
      "Remove {name}’s result?",
      detail: detail,
      accept: "Remove",
      is_destructive: true,
    ) {
      saved.remove_result(letter, name)
    }
  }

  <Frame>
    <main class="scoreboard">
      <header>
        <hgroup>
          <h1 tabindex="-1" autofocus>{letter.title()}</h1>
          <p>"Scoreboard · " <strong>"Par {@puzzle.par()}"</strong></p>
        </hgroup>
        <a class="button primary" href={places.address_of(letter)}>"Go to your game"</a>
      </header>
      <Stage
        id="stage"
        class="stage"
        letter={letter}
        dealt={@puzzle.start()}
        watched={@watched}
        showing={@showing}
        on.stop={stop_watching()}
      />
      <Ranking
        lines={@lines}
        watched={@watched?.score.player}
        on.watch={watch(value)}
        on.remove={remove(value)}
      />
    </main>
  </Frame>
}
