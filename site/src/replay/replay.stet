// Both the par solution and a line of the scoreboard are watched in this way.
import icons { Icon }
import /site/src/desk/animator { animator }
import /site/src/desk/scene { Scene }
import /site/src/rules/attempt { Attempt }

// Acts out a finished attempt on the desk. Its picture is none while it has nothing to show.
pub helper replay() {
  // The turn that's being shown.
  pub var position: Int? = none
  var still: Scene? = none

  live animation = animator()
  pub live is_paused = @animation.is_paused
  pub live picture: Scene? = if @animation.picture is none { @still } else { @animation.picture }

  pub action start(attempt: Attempt) {
    restart if running

    clear()
    for i, turn in attempt.turns {
      @position = i
      @still = scene.choosing(turn.before, F64(turn.move.gap))
      await sleep(1100ms)
      await until not @is_paused
      @animation.start([:shuffle(turn), :tape(turn)])
      await @animation.finished()
    }

    clear()
  }

  pub fn toggle_pause() { @animation.toggle_pause() }

  pub fn stop() {
    start.stop()
    clear()
  }

  fn clear() {
    @animation.stop()
    @position = none
    @still = none
  }
}

pub view PauseButton(showing: replay, ...button) {
  <button on.click={showing.toggle_pause()} ...>
    if showing.is_paused {
      <Icon name={icons.play}/>"Go on"
    } else {
      <Icon name={icons.pause}/>"Pause"
    }
  </button>
}
