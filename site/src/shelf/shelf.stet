// The screen that lists every letter, each as it was left.
import browser
import icons { Icon }
import widgets/dialog
import /site/src/art/sheet { draw_sheet }
import /site/src/desk/desk { Desk }
import /site/src/desk/scene
import /site/src/frame { Frame }
import /site/src/letters/letter { Letter }
import /site/src/letters/mailbag { mailbag }
import /site/src/places
import /site/src/play/words
import /site/src/saving/journal { max_friends_letters }
import /site/src/saving/saved

pub view Shelf() {
  live from_friends = saved.journal.friends_letters()

  <Frame>
    <main class="shelf">
      <h1>"The mailbag"</h1>
      <ul aria-label="The mailbag">
        for letter in mailbag key letter { <li><Envelope letter={letter}/></li> }
      </ul>
      <h2>"From your friends"</h2>
      <p>
        "When you open a friend’s link, the letter is kept here. This browser holds the latest {max_friends_letters}."
      </p>
      <ul aria-label="From your friends" tabindex="-1">
        for letter in @from_friends key letter {
          <li>
            <Envelope letter={letter}/>
            <button
              class="icon"
              aria-label="Throw away: {letter.title()}"
              on.click={await throw_away(letter)}
            >
              <Icon name={icons.trash_2}/>
            </button>
          </li>
        }
      </ul>
    </main>
  </Frame>
}

fn throw_away(letter: Letter) {
  detail = "You’ll need its link to open it again."
  if await dialog.confirm(
    "Throw this letter away?",
    detail: detail,
    accept: "Throw away",
    is_destructive: true,
  ) {
    saved.forget(letter)
  }
}

view Envelope(letter: Letter) {
  var sheet = draw_sheet(letter, resolution: 0.6)
  var puzzle = letter.shred()

  live entry = saved.journal.entry(letter)
  live attempt = @puzzle.resumed(@entry.moves)

  <a href={places.address_of(letter)}>
    <Desk
      class="thumbnail"
      aria-hidden="true"
      sheet={@sheet}
      scene={scene.left_alone(@attempt.row)}
    />
    <strong>{letter.title()}</strong>
    <small>"{letter.level.label}, {letter.level.strip_count} strips, par {@puzzle.par()}"</small>
    <span class="standing" class.mended={@entry.fewest_moves is not none}>
      {words.standing(@attempt, @entry.fewest_moves)}
    </span>
  </a>
}
