import /site/src/sound
import ./motion { Motion }
import ./scene { Scene }

// Plays motions on the screen's clock. Its picture is none while nothing moves.
pub helper animator() {
  var current: Motion? = none
  var progress = 0.0
  pub var is_paused = false

  pub live picture: Scene? = @current.map(motion => motion.scene_at(@progress))

  pub action start(motions: List<Motion>) {
    restart if running

    @current = none
    for motion in motions {
      sound.accompany(motion)
      if prefers_stillness() { continue }
      @current = motion
      @progress = 0.0
      var began = await Window.next_frame()
      while @progress < 1.0 {
        now = await Window.next_frame()
        if @is_paused {
          await until not @is_paused
          resumed = await Window.next_frame()
          began = resumed - @progress * motion.milliseconds()
        } else {
          @progress = min((now - began) / motion.milliseconds(), 1.0)
        }
      }
    }

    @current = none
  }

  pub fn toggle_pause() { @is_paused = not @is_paused }

  pub fn stop() {
    @is_paused = false
    start([])
  }

  pub fn finished() { await until @current is none }
}

// A number that follows `target` smoothly.
pub helper glide(target: F64) {
  pub var value = target

  task follow {
    restart on target

    var last_frame = await Window.next_frame()
    while (target - @value).abs() > 0.01 and not prefers_stillness() {
      now = await Window.next_frame()
      @value += (target - @value) * min((now - last_frame) / 55.0, 1.0)
      last_frame = now
    }

    @value = target
  }
}

fn prefers_stillness() -> Bool { Window.matches_media("(prefers-reduced-motion: reduce)") }
