// The page's data in the browser's storage.
import storage
import /site/src/letters/draft { Draft }
import /site/src/letters/letter { Letter }
import /site/src/play/game { Game }
import /site/src/results/report { CheckedReport }
import /site/src/results/scorecard { Line }
import /site/src/rules/puzzle { Puzzle }
import ./journal { Journal }
import ./scorebook { Scorebook }

live journal_slot = storage.slot("riffle.journal", Journal())
live scores_slot = storage.slot("riffle.scores", Scorebook())
live name_slot = storage.slot<Text>("riffle.name", "")
live numbers_slot = storage.slot("riffle.numbers", false)
live sound_slot = storage.slot("riffle.sound", false)

// A note may be private, so it stays in its own tab and goes when that's closed.
live draft_slot = storage.slot<Draft?>("riffle.draft", none, area: :session)

pub live journal = @journal_slot.value
pub live scores = @scores_slot.value
pub live name = @name_slot.value
pub live shows_numbers = @numbers_slot.value
pub live plays_sound = @sound_slot.value
pub live draft = @draft_slot.value

pub fn keep_draft(draft: Draft) { @draft_slot.set(draft) }

pub fn keep_name(name: Str) { @name_slot.set(name) }

pub fn toggle_numbers() { @numbers_slot.set(not @shows_numbers) }

pub fn toggle_sound() { @sound_slot.set(not @plays_sound) }

pub fn record(game: Game) -> Bool { @journal_slot.change(it => it.record(game)) }

pub fn record_hints(game: Game) { @journal_slot.change(it => it.record_hints(game)) }

// Gives whether it was a first try. Call it before the mended game is recorded, or that would count
// as an earlier finish.
pub fn finish(game: Game) -> Bool {
  catch_up(game.letter, game.puzzle)
  @scores_slot.change(
    it => it.card_to_change(game.letter).finish(game.attempt.moves(), game.hint_count)
  )
}

pub fn start_over(game: Game) {
  catch_up(game.letter, game.puzzle)
  @journal_slot.change(it => it.start_over(game.letter))
  @scores_slot.change(it => it.card_to_change(game.letter).start_over())
}

pub fn try_again(game: Game) {
  catch_up(game.letter, game.puzzle)
  @journal_slot.change(it => it.try_again(game.letter))
  if @journal.entry(game.letter).moves.is_empty() {
    @scores_slot.change(it => it.card_to_change(game.letter).start_over())
  }
}

// Gives false, and leaves the saved game alone, if that's under way and would lose tape.
pub fn take_over(letter: Letter, line: Line, move_count: Int) -> Bool {
  catch_up(letter, letter.shred())
  if not @journal_slot.change(it => it.take_over(letter, line, move_count)) { return false }
  @scores_slot.change(it => it.card_to_change(letter).start_over())
  true
}

// A page from before there were results saved its finishes only in the journal, and one may still
// be open in another tab.
pub fn catch_up(letter: Letter, puzzle: Puzzle) {
  @journal_slot.read_again()
  entry = @journal.entry(letter)
  if entry.fewest_moves is none { return }
  attempt = puzzle.resumed(entry.moves)
  @scores_slot.change(it => it.card_to_change(letter).catch_up(attempt, entry.hint_count))
}

pub fn receive(checked: CheckedReport) {
  sent = checked.report
  @journal_slot.change(it => it.bring_forward(sent.letter))
  catch_up(sent.letter, checked.puzzle)
  @scores_slot.change(it => it.card_to_change(sent.letter).receive(sent.name, sent.finish))
}

pub fn give_away(letter: Letter) {
  @scores_slot.change(it => it.card_to_change(letter).give_away())
}

pub fn remove_result(letter: Letter, name: Str) {
  @scores_slot.change(it => it.card_to_change(letter).remove(name))
}

pub fn forget(letter: Letter) {
  @scores_slot.change(it => it.forget(letter))
  @journal_slot.change(it => it.forget(letter))
}
