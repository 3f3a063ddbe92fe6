// The page's data in the browser's storage.
import browser
import /site/src/letters/draft { Draft }
import /site/src/letters/letter { Letter }
import /site/src/play/game { Game }
import /site/src/results/report { CheckedReport }
import /site/src/results/scorecard { Line, Scorecard }
import /site/src/rules/puzzle { Puzzle }
import ./memory { Memory }
import ./store
import ./warning

// What storage had when it was last read, and the same with any changes that couldn't be saved.
var seen = store.read_memory()
var held = @seen

// How often Back or Forward has woken this page. A var that starts from what's saved has to follow
// it.
pub var wakings = 0

// In Chromium, a page that sleeps in another process goes on reading its own old copy of session
// storage, even after a reload. But Chromium drops a sleeping page that's sent a message.
var other_visits = open_channel()

live other_tabs = store.other_tabs(on.save: refresh())

pub live journal = @held.journal
pub live has_unsaved_changes = @held != @seen
pub live draft = store.known_draft()

// The browser may keep a page asleep while later visits in its tab go on, and it hears nothing.
task follow_later_visits {
  loop {
    _ = await window.next_pagehide()
    draft_left = store.stored_draft()
    _ = await window.next_pageshow()
    refresh()
    store.read_preferences_again()
    if store.stored_draft() != draft_left { store.write_draft(store.stored_draft()) }
    @wakings += 1
  }
}

pub fn card(letter: Letter) -> Scorecard { @held.card(letter) }

pub fn latest_from_friends(count: Size) -> List<Letter> { @held.latest_from_friends(count) }

// A browser that blocks storage may refuse this too.
fn open_channel() -> BroadcastChannel? {
  BroadcastChannel("riffle.draft") catch _ { return none }
}

pub fn keep_draft(draft: Draft) {
  if @draft is some(before) and before != draft {
    if @other_visits is some(channel) { channel.post_message(none) }
    store.set_wiped(draft.seed, false)
    if before.seed != draft.seed { store.set_wiped(before.seed, true) }
  }

  store.write_draft(draft)
}

// An old copy of session storage can outlive its page too, if other tabs share that process. So a
// note that's wiped leaves its seed in local storage, of which every process hears.
// A reload stays in its process. There the mark can only be from a duplicate of this tab.
pub fn draft_to_resume() -> Draft? {
  found = try @draft
  loading = window.performance.get_entries_by_type("navigation").first()
  is_reload = loading?.as<PerformanceNavigationTiming>()?.type == :reload
  if is_reload or not store.is_wiped(found.seed) { found } else { none }
}

pub fn open(letter: Letter) {
  warning.renew()
  change(it => it.bring_forward(letter))
}

pub fn record(game: Game) -> Bool { change(it => it.record(game)) }

pub fn record_hints(game: Game) { change(it => it.record_hints(game)) }

// Call this before the mended game is recorded, or that would count as an earlier finish.
pub fn finish(game: Game) -> Bool {
  warning.renew()
  adopt_and_change(game.letter, game.puzzle, it => it.finish(game))
}

pub fn start_over(game: Game) {
  adopt_and_change(game.letter, game.puzzle, it => it.start_over(game.letter))
}

pub fn try_again(game: Game) {
  adopt_and_change(game.letter, game.puzzle, it => it.try_again(game.letter))
}

pub fn take_over(letter: Letter, line: Line, move_count: Int) -> Bool {
  adopt_and_change(letter, letter.shred(), it => it.take_over(letter, line, move_count))
}

pub fn receive(checked: CheckedReport) {
  warning.renew()
  adopt_and_change(checked.report.letter, checked.puzzle, it => it.receive(checked.report))
}

pub fn open_scoreboard(letter: Letter, puzzle: Puzzle) {
  change(it => it.adopt_older_finish(letter, puzzle))
}

pub fn give_away(letter: Letter) { change(it => it.give_away(letter)) }

pub fn remove_result(letter: Letter, name: Str) { change(it => it.remove_result(letter, name)) }

pub fn forget(letter: Letter) { change(it => it.forget(letter)) }

// This is for a change that replaces the letter's game or adds to its scoreboard. An older finish
// would be lost by the one, and has to come before the other.
fn adopt_and_change<R: Owned>(
  letter: Letter,
  puzzle: Puzzle,
  make_change: pure fn(edit Memory) -> R,
) -> R {
  change(it => it.adopt_older_finish(letter, puzzle))
  change(make_change)
}

// Changes the newest of what's stored, and saves that with any earlier changes that weren't saved.
fn change<R: Owned>(make_change: pure fn(edit Memory) -> R) -> R {
  refresh()
  if @held == @seen { warning.renew() }
  answer = make_change(edit @held)
  if @held != @seen {
    store.write_memory(@seen, @held)

    // Whatever wasn't saved is what still differs.
    @seen = store.read_memory()
  }

  answer
}

fn refresh() {
  stored = store.read_memory_again()
  @held = Memory.merged(@seen, @held, stored)
  @seen = stored
}
