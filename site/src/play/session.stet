// The state of one letter that's being mended.
import browser
import widgets/dialog
import /site/src/art/sheet { draw_sheet }
import /site/src/desk/animator { animator, glide }
import /site/src/desk/layout
import /site/src/desk/motion
import /site/src/desk/scene
import /site/src/letters/letter { Letter }
import /site/src/rules/attempt { Attempt }
import /site/src/rules/guide { Guide }
import /site/src/rules/moves { Move, Shuffle }
import /site/src/saving/saved
import ./words

pub helper session(letter: Letter) {
  pub var sheet = draw_sheet(letter)
  pub var puzzle = letter.shred()
  pub var attempt = saved.journal.entry(letter).attempt(@puzzle)
  pub var gap = @attempt.row.pieces.size / 2
  pub var message = words.greeting(@attempt)
  pub var hint: Move? = none
  pub var hint_count = saved.journal.entry(letter).hint_count
  var guide = Guide(@puzzle)

  live animation = animator()
  live scissors = glide(F64(@gap))

  pub live row = @attempt.row
  pub live last_gap = @row.pieces.size - 1
  pub live picture = @animation.picture else scene.choosing(@row, @scissors.value)

  task arrive {
    @animation.start([:deal(@row, @gap)])
    save()
  }

  pub fn move_scissors(to: Int) {
    if play.running or @row.is_whole() { return }
    @animation.stop()
    @gap = layout.gap_within(@row, to)
  }

  // The move only counts once its pieces have landed, so the score doesn't give away the tape.
  pub action play(shuffle: Shuffle) {
    skip if running

    var next = @attempt
    if not next.play(Move { shuffle, gap: @gap }) { return }
    turn = next.turns[next.turns.size - 1]
    @animation.start([:shuffle(turn)])
    await @animation.finished()

    go_to(next, @gap, words.outcome(turn))
    @animation.start(motion.flourishes(turn))
  }

  pub fn undo() {
    if play.running or @attempt.turns.is_empty() { return }
    var earlier = @attempt
    if not earlier.undo() {
      @message = words.tape_is_for_good
      return
    }

    @animation.stop()
    go_to(earlier, @attempt.turns[earlier.turns.size].move.gap, words.undone)
  }

  // Asking again for the same hint costs nothing.
  pub fn ask_for_hint() {
    if play.running { return }
    move = @guide.next_move(@row) else return
    if @hint is none { @hint_count += 1 }
    @hint = move
    @message = words.hint(move)
    move_scissors(move.gap)
    save()
  }

  pub action ask_to_start_over() {
    skip if running

    if await dialog.confirm("Start over?", detail: words.starting_over, accept: "Start over") {
      start_over()
    }
  }

  pub fn start_over() {
    play.stop()
    @hint_count = 0
    go_to(Attempt(@puzzle.start()), @row.strip_count / 2, words.opening)
    @animation.start([:deal(@row, @gap)])
  }

  fn go_to(take next: Attempt, near_gap: Int, said: Str) {
    @gap = layout.gap_within(next.row, near_gap)
    @attempt = next
    @hint = none
    @message = said
    save()
  }

  fn save() { saved.record(letter, @attempt, @hint_count) }
}
