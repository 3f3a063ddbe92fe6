// The screen on which a note is written, shredded and sent.
import browser
import widgets/dialog
import /site/src/art/sheet { sheet }
import /site/src/desk/animator { animator }
import /site/src/desk/desk { Desk }
import /site/src/desk/scene
import /site/src/frame { Frame }
import /site/src/letters/draft { Draft }
import /site/src/letters/letter { Letter }
import /site/src/places
import /site/src/rules/puzzle { Puzzle }
import /site/src/saving/saved
import /site/src/share { ShareLink }
import ./form { DraftForm }

data Shredded { letter: Letter, puzzle: Puzzle }

// A note is kept until its link has been taken. This is outside the view, so that a look at another
// screen doesn't lose it.
var unsent = saved.draft_to_resume() else blank_draft()

// The letters whose links have been copied. They aren't stored, since they hold the notes.
var copied: List<Letter> = []

task keep_through_reloads {
  restart on @unsent

  saved.keep_draft(@unsent)
}

// How often a later visit in this tab has turned out to have changed the note, or wiped it.
var replacements = 0

task follow_later_visits {
  restart on saved.wakings

  if saved.wakings > 0 and saved.draft is some(latest) and latest != @unsent {
    @unsent = latest
    @replacements += 1
  }
}

fn blank_draft() -> Draft { Draft { seed: u32(Random.below(1 << 32)) } }

pub view Write() {
  var shredded: Shredded? = none

  live animation = animator()
  live shown = @shredded?.letter else @unsent.preview()
  live paper = sheet(@shown)
  live at_rest = @shredded.map(it => scene.resting(it.puzzle.start())) else scene.uncut()

  task redraw {
    restart on @shown

    // A burst of typing is drawn once.
    await sleep(40ms)
    @paper.redraw()
  }

  // Nothing of a note that was replaced may stay on the screen, even for a moment.
  task clear_away {
    restart on @replacements

    if @replacements == 0 { return }
    write_another.stop()
    @animation.stop()
    @shredded = none
    @paper.redraw()
  }

  fn shred(letter: Letter) {
    puzzle = letter.shred()
    @animation.start([:shred(puzzle.start())])
    @shredded = Shredded { letter, puzzle }
  }

  fn open_form(take draft: Draft) {
    @animation.stop()
    @unsent = draft
    @shredded = none
  }

  // Whoever is handed the device next mustn't find the note in the form.
  fn wipe() { @unsent = blank_draft() }

  action write_another(letter: Letter) {
    skip if running

    if @copied.has(letter) or await agrees_to_lose_note() { open_form(blank_draft()) }
  }

  <Frame>
    <main class="write">
      <Desk
        class="board"
        role="img"
        aria-label={if @shredded is none { "Your letter" } else { "Your letter, in strips" }}
        sheet={@paper.picture}
        scene={@animation.picture else @at_rest}
      />
      <div class="panel">
        if @shredded is some(shredded) {
          <Send
            shredded={shredded}
            on.copied={
              @copied.push(shredded.letter)
              wipe()
            }
            on.opened={wipe()}
            on.edit={open_form(Draft.of(shredded.letter))}
            on.restart={write_another(shredded.letter)}
          />
        } else {
          <h1>"Write a letter"</h1>
          <DraftForm draft={edit @unsent} on.finish={shred(value)}/>
        }
      </div>
    </main>
  </Frame>
}

fn agrees_to_lose_note() -> Bool {
  await dialog.confirm(
    "Give up this note?",
    detail: "You haven’t copied its link, so it will be gone for good.",
    accept: "Write another",
    is_destructive: true,
  )
}

view Send(shredded: Shredded, on.copied, on.opened, on.edit, on.restart) {
  live address = places.address_of(shredded.letter)

  <h1>"Shredded!"</h1>
  <p>
    "It’s in {shredded.letter.level.strip_count} strips, and par is {shredded.puzzle.par()}. "
    "Send your friend the link, or hand them this device."
  </p>
  <ShareLink
    address={@address}
    caution="The letter is inside the link, so anyone who has the link can read it."
    on.copied={on.copied()}
  >
    <div class="others">
      <a class="button" href={@address} on.click={on.opened()}>"Mend it here"</a>
      <button on.click={on.edit()}>"Edit the note"</button>
      <button on.click={on.restart()}>"Write another"</button>
    </div>
  </ShareLink>
}
