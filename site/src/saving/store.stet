// Reads and writes the browser's storage, which no other module can reach. This is what's kept
// where, and the file that says more about it.
//
//   In local storage
//   riffle.journal                     each letter's game and best finish        journal.stet
//   riffle.scores                      your results, and your first tries        scorebook.stet
//   riffle.receipt.LETTER              the letter, and its place in the mailbag  receipts.stet
//   riffle.receipt.LETTER.result.CODE  a friend's result, and when it came       receipts.stet
//   riffle.receipt.LETTER.finish       when your own result came                 receipts.stet
//   riffle.name, .numbers and .sound   the preferences                           preferences.stet
//   riffle.wiped.SEED                  that a note was wiped                     write/unsent.stet
//
//   In session storage, which stays in its own tab and goes when that's closed
//   riffle.draft                       the note that's being written             write/unsent.stet
//
// older.stet says what else the first two may hold in a save from an earlier version.
import json { Json }
import page
import storage
import /site/src/letters/draft { Draft }
import ./journal { Journal }
import ./memory { Changes, Memory }
import ./receipts { Receipt, Receipts }
import ./scorebook { Scorebook }

const journal_key = "riffle.journal"
const scores_key = "riffle.scores"
const draft_key = "riffle.draft"

live journal_slot = storage.slot(journal_key, Journal(), shows_notice: false)
live scores_slot = storage.slot(scores_key, Scorebook(), shows_notice: false)
live name_slot = storage.slot<Text>("riffle.name", "")
live numbers_slot = storage.slot("riffle.numbers", false)
live sound_slot = storage.slot("riffle.sound", false)
live draft_slot = storage.slot<Draft?>(draft_key, none, area: :session)

pub helper other_tabs(on.save) {
  live watch = storage.watch("riffle.", on.outside_change: on.save())
}

// Once a slot has failed to save a value, it gives that value and not what's stored.
internal fn read_memory() -> Memory {
  Memory(
    journal: if @journal_slot.has_failed {
      stored_at(:local, journal_key, Journal())
    } else {
      @journal_slot.value
    },
    scores: if @scores_slot.has_failed {
      stored_at(:local, scores_key, Scorebook())
    } else {
      @scores_slot.value
    },
    receipts: stored_receipts(),
  )
}

// A slot may not have heard of another tab's save yet.
internal fn read_memory_again() -> Memory {
  @journal_slot.read_again()
  @scores_slot.read_again()
  read_memory()
}

// If storage is full, any of these keys may stay as it was.
internal fn write_memory(changes: Changes) {
  for receipt in changes.removed { _ = Storage.set(:local, receipt.key(), none) }

  // A finish that another tab found only in the journal would be taken for a retry.
  if changes.scores is some(scores) { @scores_slot.set(scores) }
  if changes.journal is some(journal) { @journal_slot.set(journal) }
  for (receipt, turn) in changes.turns { _ = Storage.set(:local, receipt.key(), "{turn}") }
}

fn stored_receipts() -> Receipts {
  var turns = Map<Receipt, Int>()
  for key in Storage.keys(:local) {
    receipt = Receipt.at(key) else continue
    turns[receipt] = Storage.get(:local, key)?.to_int() else continue
  }

  Receipts(turns: turns)
}

internal live name = @name_slot.value
internal live shows_numbers = @numbers_slot.value
internal live plays_sound = @sound_slot.value

internal fn write_name(name: Str) { @name_slot.set(name) }

internal fn write_numbers(is_on: Bool) { @numbers_slot.set(is_on) }

internal fn write_sound(is_on: Bool) { @sound_slot.set(is_on) }

internal fn read_preferences_again() {
  @name_slot.read_again()
  @numbers_slot.read_again()
  @sound_slot.read_again()
}

// The draft that this page last read or wrote, even if there was no room for it.
pub fn known_draft() -> Draft? { @draft_slot.value }

pub fn stored_draft() -> Draft? { stored_at<Draft?>(:session, draft_key, none) }

pub fn write_draft(draft: Draft?) { @draft_slot.set(draft) }

pub fn is_wiped(seed: u32) -> Bool { Storage.get(:local, wiped_key(seed)) is not none }

pub fn set_wiped(seed: u32, is_wiped: Bool) {
  _ = Storage.set(:local, wiped_key(seed), if is_wiped { some("") } else { none })
}

fn wiped_key(seed: u32) -> Text { "riffle.wiped.{seed}" }

fn stored_at<T: Json + Owned>(area: page.StorageArea, key: Str, take default: T) -> T {
  json.try_decode<T>(Storage.get(area, key) else return default) else default
}
