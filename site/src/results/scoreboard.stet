// The screen that ranks a letter's results.
import router
import /site/src/art/sheet { draw_sheet }
import /site/src/desk/desk { Desk }
import /site/src/desk/scene
import /site/src/frame { Frame }
import /site/src/letters/letter { Letter }
import /site/src/places
import /site/src/saving/saved
import ./ranking { Ranking }
import ./report { CheckedReport }

// The address is replaced, or a reload would bring the result back after it had been removed.
pub view Arrival(checked: CheckedReport) {
  task arrive {
    saved.receive(checked)
    router.replace(places.address_of_scoreboard(checked.report.letter))
  }
}

pub view Scoreboard(letter: Letter) {
  var sheet = draw_sheet(letter)
  var puzzle = letter.shred()

  live card = saved.scores.card(letter)
  live lines = @card.lines(@puzzle)

  task arrive { saved.catch_up(letter, @puzzle) }

  <Frame>
    <main class="scoreboard">
      <header>
        <hgroup>
          <h1 tabindex="-1" autofocus>{letter.title()}</h1>
          <p>"Scoreboard · " <strong>"Par {@puzzle.par()}"</strong></p>
        </hgroup>
        <a class="button primary" href={places.address_of(letter)}>"Go to your game"</a>
      </header>
      <div class="stage">
        <Desk
          class="board"
          role="img"
          aria-label="The letter, in strips"
          sheet={@sheet}
          scene={scene.resting(@puzzle.start())}
        />
      </div>
      <Ranking lines={@lines}/>
    </main>
  </Frame>
}
