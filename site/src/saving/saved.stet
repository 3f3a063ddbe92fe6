// The page's data in the browser's storage.
import storage
import /site/src/letters/letter { Letter }
import /site/src/rules/attempt { Attempt }
import ./journal { Journal }

live journal_slot = storage.slot("riffle.journal", Journal {})

pub live journal = @journal_slot.value

pub fn record(letter: Letter, attempt: Attempt, hint_count: Int) {
  @journal_slot.change(it => it.record(letter, attempt, hint_count))
}

pub fn forget(letter: Letter) { @journal_slot.change(it => it.forget(letter)) }
