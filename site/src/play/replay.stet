import /site/src/desk/animator { animator }
import /site/src/desk/scene { Scene }
import /site/src/rules/attempt { Attempt }

// Acts out a finished attempt on the desk. Its picture is none while it has nothing to show.
pub helper replay(attempt: Attempt) {
  // The turn that's being shown.
  pub var position: Int? = none
  var still: Scene? = none

  live animation = animator()
  pub live picture: Scene? = if @animation.picture is none { @still } else { @animation.picture }

  pub action start() {
    restart if running

    for i, turn in attempt.turns {
      @position = i
      @still = scene.choosing(turn.before, F64(turn.move.gap))
      await sleep(1100ms)
      @animation.start([:shuffle(turn), :tape(turn)])
      await @animation.finished()
    }

    @position = none
    @still = none
  }

  pub fn stop() {
    start.stop()
    @animation.stop()
    @position = none
    @still = none
  }
}
