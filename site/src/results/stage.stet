// The scoreboard's board, on which a line's moves are acted out.
import browser
import icons { Icon }
import /site/src/art/sheet { sheet }
import /site/src/desk/desk { Desk }
import /site/src/desk/scene
import /site/src/letters/letter { Letter }
import /site/src/replay/replay { PauseButton, replay }
import /site/src/replay/turns { Turns }
import /site/src/rules/row { Row }
import ./scorecard { Line }
import ./takeover { TakeOverButton }
import ./words

// It shows neither the note nor any move unless a line is being watched.
pub view Stage(letter: Letter, dealt: Row, watched: Line?, showing: replay, on.stop, ...section) {
  live paper = sheet(letter)
  live at_rest = watched?.attempt.row else dealt
  live shows_note = @at_rest.is_whole() and showing.position is none

  <section aria-label="The board" tabindex="-1" ...>
    <Desk
      class="board"
      role="img"
      aria-label={
        if @shows_note { "The letter says: {letter.note}" } else { "The letter, in strips" }
      }
      sheet={@paper.picture}
      scene={showing.picture else scene.left_alone(@at_rest)}
    />
    <p class="message" role="status">
      if watched is some(line) { {words.watching(line, showing.position)} }
    </p>
    if watched is some(line) {
      <div class="tools">
        if showing.position is some(position) {
          <PauseButton id="pause" showing={showing}/>
          <TakeOverButton letter={letter} line={line} position={position} showing={showing}/>
        }
        <button on.click={on.stop()}><Icon name={icons.square}/>"Stop watching"</button>
      </div>
      <Moves line={line} current={showing.position}/>
    }
  </section>
}

view Moves(line: Line, current: Int?) {
  var box: HTMLDivElement? = none

  // Only the list scrolls, so that the board stays in view.
  task follow {
    restart on current, @box

    await next_draw()
    list = @box else return
    marked = list.query_selector("[aria-current]")?.as<HTMLElement>() else return
    list.scroll_top = F64(marked.offset_top - (list.client_height - marked.offset_height) / 2)
  }

  <div class="moves" role="group" aria-label="Moves" tabindex="0" on.mount={@box = element}>
    <Turns title="{words.whose(line.score.player)} moves" attempt={line.attempt} current={current}/>
  </div>
}
