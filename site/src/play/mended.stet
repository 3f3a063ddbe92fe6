// Once the letter is whole, this sets the solver's moves beside the par solution.
import icons { Icon }
import /site/src/letters/built_in { built_in_letters }
import /site/src/letters/letter { Letter }
import /site/src/places
import /site/src/replay/replay { PauseButton, replay }
import /site/src/replay/turns { Turns }
import ./send { SendResult }
import ./session { session }
import ./words

pub view MendedPanel(letter: Letter, game: session, par_replay: replay) {
  var is_sending = false

  live move_count = game.attempt.turns.size

  <section class="mended" aria-label="Result">
    <div class="verdict">
      <h2 tabindex="-1" autofocus>{words.verdict(@move_count, game.puzzle.par())}</h2>
      <p>{words.summary(@move_count, game.puzzle.par(), game.hint_count)}</p>
    </div>
    <div class="comparison">
      <Turns title="Your moves" attempt={game.attempt}/>
      <Turns title="Par solution" attempt={game.puzzle.solution} current={par_replay.position}/>
    </div>
    <div class="onward">
      <button on.click={@is_sending = true}><Icon name={icons.send}/>"Send your result"</button>
      <Onward letter={letter}/>
    </div>
  </section>
  if @is_sending and game.finish is some(finish) {
    <SendResult letter={letter} finish={finish} on.close={@is_sending = false}/>
  }
}

view Onward(letter: Letter) {
  match built_in_letters.find(letter) {
    some(i) if i + 1 < built_in_letters.size => <a
      class="button primary"
      href={places.address_of(built_in_letters[i + 1])}
    >
      "Next letter"
    </a>
    some(_) => <a class="button primary" href="#write">"Write your own"</a>
    none => <a class="button primary" href="#write">"Write back"</a>
  }
}

pub view MendedTools(game: session, par_replay: replay) {
  // This goes when the replay ends, so it's kept away from where Try again will be.
  if par_replay.position is not none { <PauseButton showing={par_replay}/> }
  <button
    on.click={
      if par_replay.position is none {
        par_replay.start(game.puzzle.solution)
      } else {
        par_replay.stop()
      }
    }
  >
    if par_replay.position is none {
      <Icon name={icons.play}/>"Watch the par solution"
    } else {
      <Icon name={icons.square}/>"Stop watching"
    }
  </button>
  <button
    on.click={
      par_replay.stop()
      game.try_again()
    }
  >
    <Icon name={icons.rotate_ccw}/>"Try again"
  </button>
}
