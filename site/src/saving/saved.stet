// The page's data in the browser's storage.
import storage
import /site/src/letters/draft { Draft }
import /site/src/letters/letter { Letter }
import /site/src/play/game { Game }
import ./journal { Journal }

live journal_slot = storage.slot("riffle.journal", Journal())
live numbers_slot = storage.slot("riffle.numbers", false)
live sound_slot = storage.slot("riffle.sound", false)

// A note may be private, so it stays in its own tab and goes when that's closed.
live draft_slot = storage.slot<Draft?>("riffle.draft", none, area: :session)

pub live journal = @journal_slot.value
pub live shows_numbers = @numbers_slot.value
pub live plays_sound = @sound_slot.value
pub live draft = @draft_slot.value

pub fn keep_draft(draft: Draft) { @draft_slot.set(draft) }

pub fn toggle_numbers() { @numbers_slot.set(not @shows_numbers) }

pub fn toggle_sound() { @sound_slot.set(not @plays_sound) }

pub fn record(game: Game) -> Bool { @journal_slot.change(it => it.record(game)) }

pub fn record_hints(game: Game) { @journal_slot.change(it => it.record_hints(game)) }

pub fn start_over(letter: Letter) { @journal_slot.change(it => it.start_over(letter)) }

pub fn try_again(letter: Letter) { @journal_slot.change(it => it.try_again(letter)) }

pub fn forget(letter: Letter) { @journal_slot.change(it => it.forget(letter)) }
