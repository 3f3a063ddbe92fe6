// The screen on which a note is written, shredded and sent.
import browser
import widgets/dialog
import /site/src/art/sheet { sheet }
import /site/src/desk/animator { animator }
import /site/src/desk/desk { Desk }
import /site/src/desk/scene
import /site/src/frame { Frame }
import /site/src/letters/letter { Letter }
import /site/src/places
import /site/src/rules/puzzle { Puzzle }
import /site/src/share { ShareLink }
import ./unsent { UnsentForm }

data Shredded { letter: Letter, puzzle: Puzzle }

pub view Write() {
  var shredded: Shredded? = none

  live animation = animator()
  live shown = @shredded?.letter else unsent.draft.preview()
  live paper = sheet(@shown)
  live at_rest = @shredded.map(it => scene.resting(it.puzzle.start())) else scene.uncut()

  task redraw {
    restart on @shown

    // A burst of typing is drawn once.
    await sleep(40ms)
    @paper.redraw()
  }

  // Nothing of a note that was replaced may stay on the screen, even for a moment.
  task clear_away {
    run while unsent.was_replaced

    write_another.stop()
    open_form()
    @paper.redraw()
  }

  fn shred(letter: Letter) {
    puzzle = letter.shred()
    @animation.start([:shred(puzzle.start())])
    @shredded = Shredded { letter, puzzle }
  }

  fn open_form() {
    @animation.stop()
    @shredded = none
  }

  fn edit_note(letter: Letter) {
    unsent.take_back(letter)
    open_form()
  }

  action write_another(letter: Letter) {
    skip if running

    if unsent.is_copied(letter) or await agrees_to_lose_note() {
      unsent.wipe()
      open_form()
    }
  }

  <Frame>
    <main class="write">
      <Desk
        class="board"
        role="img"
        aria-label={if @shredded is none { "Your letter" } else { "Your letter, in strips" }}
        sheet={@paper.picture}
        scene={@animation.picture else @at_rest}
      />
      <div class="panel">
        if @shredded is some(shredded) {
          <Send
            shredded={shredded}
            on.copied={unsent.wipe_as_copied(shredded.letter)}
            on.opened={unsent.wipe()}
            on.edit={edit_note(shredded.letter)}
            on.restart={write_another(shredded.letter)}
          />
        } else {
          <h1>"Write a letter"</h1>
          <UnsentForm on.finish={shred(value)}/>
        }
      </div>
    </main>
  </Frame>
}

fn agrees_to_lose_note() -> Bool {
  await dialog.confirm(
    "Give up this note?",
    detail: "You haven’t copied its link, so it will be gone for good.",
    accept: "Write another",
    is_destructive: true,
  )
}

view Send(shredded: Shredded, on.copied, on.opened, on.edit, on.restart) {
  live address = places.address_of(shredded.letter)

  <h1>"Shredded!"</h1>
  <p>
    "It’s in {shredded.letter.level.strip_count} strips, and par is {shredded.puzzle.par()}. "
    "Send your friend the link, or hand them this device."
  </p>
  <ShareLink
    address={@address}
    caution="The letter is inside the link, so anyone who has the link can read it."
    on.copied={on.copied()}
  >
    <div class="others">
      <a class="button" href={@address} on.click={on.opened()}>"Mend it here"</a>
      <button on.click={on.edit()}>"Edit the note"</button>
      <button on.click={on.restart()}>"Write another"</button>
    </div>
  </ShareLink>
}
