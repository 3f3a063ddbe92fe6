// This tab's Memory, kept in step with storage. Each change that the page can make to it has a
// function here, so that package.stet and app.stet can say who may make it, and when.
import /site/src/letters/letter { Letter }
import /site/src/play/game { Game }
import /site/src/results/report { CheckedReport }
import /site/src/results/scorecard { Line, Scorecard }
import /site/src/rules/puzzle { Puzzle }
import ./memory { Memory }
import ./store
import ./warning

// What storage had when it was last read, and the same with any changes that couldn't be saved.
var seen = store.read_memory()
var held = @seen

live other_tabs = store.other_tabs(on.save: refresh())

pub live journal = @held.journal
pub live has_unsaved_changes = @held != @seen

pub fn card(letter: Letter) -> Scorecard { @held.card(letter) }

pub fn latest_from_friends(count: Size) -> List<Letter> { @held.latest_from_friends(count) }

pub fn open(letter: Letter) {
  warning.renew()
  change(it => it.bring_forward(letter))
}

pub fn record(game: Game) -> Bool { change(it => it.record(game)) }

pub fn record_hints(game: Game) { change(it => it.record_hints(game)) }

// Call this before the mended game is recorded, or that would count as an earlier finish.
pub fn finish(game: Game) -> Bool {
  warning.renew()
  adopt_and_change(game.letter, game.puzzle, it => it.finish(game))
}

pub fn start_over(game: Game) {
  adopt_and_change(game.letter, game.puzzle, it => it.start_over(game.letter))
}

pub fn try_again(game: Game) {
  adopt_and_change(game.letter, game.puzzle, it => it.try_again(game.letter))
}

pub fn take_over(letter: Letter, line: Line, move_count: Int) -> Bool {
  adopt_and_change(letter, letter.shred(), it => it.take_over(letter, line, move_count))
}

pub fn receive(checked: CheckedReport) {
  warning.renew()
  adopt_and_change(checked.report.letter, checked.puzzle, it => it.receive(checked.report))
}

pub fn open_scoreboard(letter: Letter, puzzle: Puzzle) {
  change(it => it.adopt_older_finish(letter, puzzle))
}

pub fn give_away(letter: Letter) { change(it => it.give_away(letter)) }

pub fn remove_result(letter: Letter, name: Str) { change(it => it.remove_result(letter, name)) }

pub fn forget(letter: Letter) { change(it => it.forget(letter)) }

// This is for a change that replaces the letter's game or adds to its scoreboard. An older finish
// would be lost by the one, and has to come before the other.
fn adopt_and_change<R: Owned>(
  letter: Letter,
  puzzle: Puzzle,
  make_change: pure fn(edit Memory) -> R,
) -> R {
  change(it => it.adopt_older_finish(letter, puzzle))
  change(make_change)
}

// Changes the newest of what's stored, and saves that with any earlier changes that weren't saved.
fn change<R: Owned>(make_change: pure fn(edit Memory) -> R) -> R {
  refresh()
  if @held == @seen { warning.renew() }
  answer = make_change(edit @held)
  if @held != @seen {
    store.write_memory(@held.changes_since(@seen))

    // Whatever wasn't saved is what still differs.
    @seen = store.read_memory()
  }

  answer
}

// Takes in what other tabs have saved, and keeps this one's unsaved changes.
internal fn refresh() {
  stored = store.read_memory_again()
  @held = Memory.merged(@seen, @held, stored)
  @seen = stored
}
