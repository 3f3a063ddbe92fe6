// The page's data in the browser's storage.
import browser
import json { Json }
import page
import storage
import /site/src/letters/draft { Draft }
import /site/src/letters/letter { Letter }
import /site/src/play/game { Game }
import /site/src/results/report { CheckedReport }
import /site/src/results/scorecard { Line, Scorecard }
import /site/src/rules/puzzle { Puzzle }
import ./journal { Journal }
import ./memory { Memory }
import ./receipts { Receipt, Receipts }
import ./scorebook { Scorebook }

live journal_slot = storage.slot("riffle.journal", Journal(), shows_notice: false)
live scores_slot = storage.slot("riffle.scores", Scorebook(), shows_notice: false)
live name_slot = storage.slot<Text>("riffle.name", "")
live numbers_slot = storage.slot("riffle.numbers", false)
live sound_slot = storage.slot("riffle.sound", false)

// A note may be private, so it stays in its own tab and goes when that's closed.
live draft_slot = storage.slot<Draft?>("riffle.draft", none, area: :session)

// What storage had when it was last read, and the same with any changes that couldn't be saved.
var seen = read()
var held = @seen

var is_warning_dismissed = false

// How often Back or Forward has woken this page. A var that starts from what's saved has to follow
// it.
pub var wakings = 0

// In Chromium, a page that sleeps in another process goes on reading its own old copy of session
// storage, even after a reload. But Chromium drops a sleeping page that's sent a message.
var other_visits = open_channel()

live other_tabs = storage.watch("riffle.", on.outside_change: refresh())

pub live journal = @held.journal
pub live shows_warning = @held != @seen and not @is_warning_dismissed
pub live name = @name_slot.value
pub live shows_numbers = @numbers_slot.value
pub live plays_sound = @sound_slot.value
pub live draft = @draft_slot.value

// The browser may keep a page asleep while later visits in its tab go on, and it hears nothing.
task follow_later_visits {
  loop {
    _ = await window.next_pagehide()
    draft_left = stored_draft()
    _ = await window.next_pageshow()
    refresh()
    @name_slot.read_again()
    @numbers_slot.read_again()
    @sound_slot.read_again()
    if stored_draft() != draft_left { @draft_slot.set(stored_draft()) }
    @wakings += 1
  }
}

pub fn card(letter: Letter) -> Scorecard { @held.card(letter) }

pub fn latest_from_friends(count: Size) -> List<Letter> { @held.latest_from_friends(count) }

// A browser that blocks storage may refuse this too.
fn open_channel() -> BroadcastChannel? {
  BroadcastChannel("riffle.draft") catch _ { return none }
}

pub fn keep_draft(draft: Draft) {
  if @draft is some(before) and before != draft {
    if @other_visits is some(channel) { channel.post_message(none) }
    _ = Storage.set(:local, wiped_key(draft), none)
    if before.seed != draft.seed { _ = Storage.set(:local, wiped_key(before), "") }
  }

  @draft_slot.set(draft)
}

// An old copy of session storage can outlive its page too, if other tabs share that process. So a
// note that's wiped leaves its seed in local storage, of which every process hears.
fn wiped_key(draft: Draft) -> Text { "riffle.wiped.{draft.seed}" }

// A reload stays in its process. There the mark can only be from a duplicate of this tab.
pub fn draft_to_resume() -> Draft? {
  found = try @draft
  loading = window.performance.get_entries_by_type("navigation").first()
  is_reload = loading?.as<PerformanceNavigationTiming>()?.type == :reload
  if is_reload or Storage.get(:local, wiped_key(found)) is none { found } else { none }
}

pub fn keep_name(name: Str) { @name_slot.set(name) }

pub fn toggle_numbers() { @numbers_slot.set(not @shows_numbers) }

pub fn toggle_sound() { @sound_slot.set(not @plays_sound) }

pub fn dismiss_warning() { @is_warning_dismissed = true }

pub fn open(letter: Letter) {
  @is_warning_dismissed = false
  change(it => it.bring_forward(letter))
}

pub fn record(game: Game) -> Bool { change(it => it.record(game)) }

pub fn record_hints(game: Game) { change(it => it.record_hints(game)) }

// Call this before the mended game is recorded, or that would count as an earlier finish.
pub fn finish(game: Game) -> Bool {
  @is_warning_dismissed = false
  adopt_and_change(game.letter, game.puzzle, it => it.finish(game))
}

pub fn start_over(game: Game) {
  adopt_and_change(game.letter, game.puzzle, it => it.start_over(game.letter))
}

pub fn try_again(game: Game) {
  adopt_and_change(game.letter, game.puzzle, it => it.try_again(game.letter))
}

pub fn take_over(letter: Letter, line: Line, move_count: Int) -> Bool {
  adopt_and_change(letter, letter.shred(), it => it.take_over(letter, line, move_count))
}

pub fn receive(checked: CheckedReport) {
  @is_warning_dismissed = false
  adopt_and_change(checked.report.letter, checked.puzzle, it => it.receive(checked.report))
}

pub fn open_scoreboard(letter: Letter, puzzle: Puzzle) {
  change(it => it.adopt_older_finish(letter, puzzle))
}

pub fn give_away(letter: Letter) { change(it => it.give_away(letter)) }

pub fn remove_result(letter: Letter, name: Str) { change(it => it.remove_result(letter, name)) }

pub fn forget(letter: Letter) { change(it => it.forget(letter)) }

// This is for a change that replaces the letter's game or adds to its scoreboard. An older finish
// would be lost by the one, and has to come before the other.
fn adopt_and_change<R: Owned>(
  letter: Letter,
  puzzle: Puzzle,
  make_change: pure fn(edit Memory) -> R,
) -> R {
  change(it => it.adopt_older_finish(letter, puzzle))
  change(make_change)
}

// Changes the newest of what's stored, and saves that with any earlier changes that weren't saved.
fn change<R: Owned>(make_change: pure fn(edit Memory) -> R) -> R {
  refresh()
  if @held == @seen { @is_warning_dismissed = false }
  answer = make_change(edit @held)
  if @held != @seen { save() }
  answer
}

fn save() {
  for receipt, _ in @seen.receipts.turns {
    if not @held.receipts.turns.has(receipt) { _ = Storage.set(:local, receipt.key(), none) }
  }

  // A finish that another tab found only in the journal would be taken for a retry.
  if @held.scores != @seen.scores { @scores_slot.set(@held.scores) }
  if @held.journal != @seen.journal { @journal_slot.set(@held.journal) }
  for receipt, turn in @held.receipts.turns {
    if @seen.receipts.turns.get(receipt) != turn {
      _ = Storage.set(:local, receipt.key(), "{turn}")
    }
  }

  // Whatever wasn't saved is what still differs.
  @seen = read()
}

fn refresh() {
  @journal_slot.read_again()
  @scores_slot.read_again()
  stored = read()
  @held = Memory.merged(@seen, @held, stored)
  @seen = stored
}

// Once a slot has failed to save a value, it gives that value and not what's stored.
fn read() -> Memory {
  Memory(
    journal: if @journal_slot.has_failed {
      stored_at(:local, "riffle.journal", Journal())
    } else {
      @journal_slot.value
    },
    scores: if @scores_slot.has_failed {
      stored_at(:local, "riffle.scores", Scorebook())
    } else {
      @scores_slot.value
    },
    receipts: stored_receipts(),
  )
}

fn stored_receipts() -> Receipts {
  var turns = Map<Receipt, Int>()
  for key in Storage.keys(:local) {
    receipt = Receipt.at(key) else continue
    turns[receipt] = Storage.get(:local, key)?.to_int() else continue
  }

  Receipts(turns: turns)
}

fn stored_draft() -> Draft? { stored_at<Draft?>(:session, "riffle.draft", none) }

fn stored_at<T: Json + Owned>(area: page.StorageArea, key: Str, take default: T) -> T {
  json.try_decode<T>(Storage.get(area, key) else return default) else default
}
