// The row of strips, which is also the slider that moves the scissors.
import icons { Icon }
import /site/src/desk/desk { Desk, desk_x }
import /site/src/desk/layout
import /site/src/saving/preferences
import ./session { session }
import ./words

pub view Board(game: session) {
  var is_dragging = false

  fn follow(event: PointerEvent) {
    if layout.nearest_gap(game.row, desk_x(event)) is some(gap) { game.move_scissors(gap) }
  }

  fn grab(event: PointerEvent) {
    if event.button != 0 { return }
    @is_dragging = true
    follow(event)
  }

  <Desk
    class="board"
    role="slider"
    tabindex="0"
    aria-label="Scissors"
    aria-valuemin="1"
    aria-valuemax={game.last_gap}
    aria-valuenow={game.gap}
    aria-valuetext={words.scissors_place(game.row, game.gap, preferences.shows_numbers)}
    sheet={game.paper.picture}
    scene={game.picture.numbered(preferences.shows_numbers)}
    on.pointerdown={grab(event)}
    on.pointermove={if @is_dragging { follow(event) }}
    on.pointerup={@is_dragging = false}
    on.pointercancel={@is_dragging = false}
  />
}

// On a phone, narrow strips are hard to hit with a finger.
pub view ScissorsButtons(game: session) {
  <div class="scissors-buttons">
    <button class="icon" aria-label="Scissors left" on.click={game.move_scissors(game.gap - 1)}>
      <Icon name={icons.chevron_left}/>
    </button>
    <Icon name={icons.scissors}/>
    <button class="icon" aria-label="Scissors right" on.click={game.move_scissors(game.gap + 1)}>
      <Icon name={icons.chevron_right}/>
    </button>
  </div>
}
