// The state of one letter that's being mended.
import browser
import widgets/dialog
import /site/src/art/sheet { sheet }
import /site/src/desk/animator { animator, glide }
import /site/src/desk/layout
import /site/src/desk/motion
import /site/src/desk/scene
import /site/src/letters/letter { Letter }
import /site/src/results/takeover
import /site/src/rules/attempt { Turn }
import /site/src/rules/guide { Guide }
import /site/src/rules/moves { Move, Shuffle }
import /site/src/saving/waking
import ./keeper { Outcome, keeper }
import ./words

pub helper session(letter: Letter) {
  live kept = keeper(letter)
  pub live paper = sheet(letter)

  pub live puzzle = @kept.game.puzzle
  pub live attempt = @kept.game.attempt
  pub live hint_count = @kept.game.hint_count
  pub live finish = @kept.finish

  pub var gap = @attempt.row.pieces.size / 2
  pub var message = words.greeting(@attempt)
  pub var hint: Move? = none
  var guide = Guide(@puzzle)

  live animation = animator()
  live scissors = glide(F64(@gap))

  pub live row = @attempt.row
  pub live last_gap = @row.pieces.size - 1
  pub live picture = @animation.picture else scene.choosing(@row, @scissors.value)

  task arrive {
    if takeover.take_news() is some(news) { @message = news }
    @animation.start([:deal(@row, @gap)])
  }

  // This runs on arrival too, since opening the letter may have found a save that wasn't heard.
  task follow_later_visits {
    run while waking.is_awake

    if @kept.take_up_saved() {
      // A move that was in the air was chosen for the game that's gone.
      play.stop()
      deal(words.greeting(@attempt))
    }
  }

  pub fn move_scissors(to: Int) {
    if play.running or @row.is_whole() { return }
    @animation.stop()
    @gap = layout.gap_within(@row, to)
  }

  // The move only counts once its pieces have landed, so the figures don't give away the tape.
  pub action play(shuffle: Shuffle) {
    skip if running

    move = Move { shuffle, gap: @gap }
    if not @row.allows(move) { return }
    turn = Turn { before: @row, move, after: @row.after(move) }
    @animation.start([:shuffle(turn)])
    await @animation.finished()

    if @kept.play(move) == :overtaken { return deal(words.overtaken) }
    settle(@gap, words.outcome(turn))
    @animation.start(motion.flourishes(turn))
  }

  pub fn undo() {
    if play.running { return }
    last_gap_used = @attempt.turns.last()?.move.gap else return
    match @kept.undo() {
      :refused => @message = words.tape_is_for_good
      :overtaken => deal(words.overtaken)
      :done => {
        @animation.stop()
        settle(last_gap_used, words.undone)
      }
    }
  }

  pub fn ask_for_hint() {
    if play.running or @row.is_whole() { return }
    move = @guide.next_move(@row) else panic("every row that isn't whole has a hint")
    @kept.count_hint()
    @hint = move
    @message = words.hint(move)
    move_scissors(move.gap)
  }

  pub action ask_to_start_over() {
    skip if running

    if await dialog.confirm("Start over?", detail: words.starting_over, accept: "Start over") {
      deal_afresh(@kept.start_over())
    }
  }

  pub fn try_again() { deal_afresh(@kept.try_again()) }

  fn deal_afresh(outcome: Outcome) {
    play.stop()
    deal(if outcome == :overtaken { words.overtaken } else { words.opening })
  }

  fn deal(said: Str) {
    settle(@row.pieces.size / 2, said)
    @animation.start([:deal(@row, @gap)])
  }

  // This follows each change to the row.
  fn settle(near_gap: Int, said: Str) {
    @gap = layout.gap_within(@row, near_gap)
    @hint = none
    @message = said
  }
}
