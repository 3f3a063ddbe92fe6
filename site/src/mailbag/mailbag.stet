// The screen that lists every letter, each as it was left.
import browser
import icons { Icon }
import widgets/dialog
import /site/src/art/sheet { sheet }
import /site/src/desk/desk { Desk }
import /site/src/desk/scene
import /site/src/frame { Frame }
import /site/src/letters/built_in as built_in_letters { built_in_letters }
import /site/src/letters/letter { Letter }
import /site/src/places
import /site/src/results/tally { Tally }
import /site/src/rules/attempt { Attempt }
import /site/src/saving/saved

const letters_at_a_time = 12

pub view Mailbag() {
  var shown_count: Size = letters_at_a_time

  // The one extra tells whether there are older ones.
  live latest = saved.latest_from_friends(@shown_count + 1)
  live from_friends = @latest[..min(@shown_count, @latest.size)]

  fn show_older() {
    Window.focus("friend-{@shown_count}")
    @shown_count += letters_at_a_time
  }

  <Frame>
    <main class="mailbag">
      <h1>"The mailbag"</h1>
      <ul aria-label="The mailbag">
        for letter in built_in_letters key letter { <li><Envelope letter={letter}/></li> }
      </ul>
      <h2>"From your friends"</h2>
      <p>
        "When you open a friend’s link, the letter is kept in this browser until you throw it away."
      </p>
      <ul aria-label="From your friends" tabindex="-1">
        for i, letter in @from_friends key letter {
          <li>
            <Envelope id="friend-{i}" letter={letter}/>
            <button
              class="icon"
              aria-label="Throw away: {letter.title()}"
              on.click={await ask_to_throw_away(letter)}
            >
              <Icon name={icons.trash_2}/>
            </button>
          </li>
        }
      </ul>
      if @latest.size > @shown_count {
        <button class="older" on.click={show_older()}>"Show older"</button>
      }
    </main>
  </Frame>
}

fn ask_to_throw_away(letter: Letter) {
  detail =
    "Any results for it go too, yours and your friends’. You’ll need its link to open it again."
  if await dialog.confirm(
    "Throw this letter away?",
    detail: detail,
    accept: "Throw away",
    is_destructive: true,
  ) {
    saved.forget(letter)
  }
}

view Envelope(letter: Letter, ...a) {
  var puzzle = letter.shred()

  live paper = sheet(letter, resolution: 0.6)
  live entry = saved.journal.entry(letter)
  live attempt = @puzzle.resumed(@entry.moves)

  <a href={places.address_of(letter)} ...>
    <Desk
      class="thumbnail"
      aria-hidden="true"
      sheet={@paper.picture}
      scene={scene.left_alone(@attempt.row)}
    />
    <strong>{letter.title()}</strong>
    <small>"{letter.level.label}, {letter.level.strip_count} strips, par {@puzzle.par()}"</small>
    <span class="standing" class.mended={@entry.fewest_moves is not none}>
      {standing(@attempt, @entry.fewest_moves)}
    </span>
  </a>
  <Tally class="stamp" letter={letter} puzzle={@puzzle}/>
}

fn standing(attempt: Attempt, fewest_moves: Int?) -> Text {
  if fewest_moves is some(count) { return "Your best: {count.with_noun("move", "moves")}" }
  if attempt.turns.is_empty() {
    "Not started"
  } else {
    "Under way, in {attempt.row.pieces.size} pieces"
  }
}
