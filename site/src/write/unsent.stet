// The note that's being written, from its first word until it's wiped. It may be private, so it's
// kept only in its own tab, and only until its link has been taken.
//
// Back could show a note that a later visit in the tab has wiped in three ways.
// - The browser wakes a page that slept with the note in its vars. So that page reads the note
//   again, in `follow_later_visits`.
// - In Chromium, a page that slept in another process reads its own old copy of session storage,
//   even after a reload. So each change to the note calls `drop_sleeping_pages`.
// - Such a copy outlives its page if other tabs share that process, and a new page is then given
//   it. So a wiped note's seed is marked in local storage, of which every process hears, and
//   `draft_to_resume` refuses a note that has the mark.
import browser
import /site/src/letters/draft { Draft }
import /site/src/letters/letter { Letter }
import /site/src/saving/store
import ./form { DraftForm }

// This is outside any view, so that a look at another screen doesn't lose it.
pub var draft = draft_to_resume() else blank_draft()

// Whether the page woke to find that a later visit had changed the note, or wiped it. That lasts
// until the page next sleeps.
pub var was_replaced = false

// The letters whose links have been copied. They aren't stored, since they hold the notes.
var copied: List<Letter> = []

var other_visits = open_channel()

task keep_through_reloads {
  restart on @draft

  if store.known_draft() is some(before) and before != @draft {
    drop_sleeping_pages()
    store.set_wiped(@draft.seed, false)

    // A note keeps its seed until it's wiped.
    if before.seed != @draft.seed { store.set_wiped(before.seed, true) }
  }

  store.write_draft(@draft)
}

task follow_later_visits {
  loop {
    _ = await window.next_pagehide()
    @was_replaced = false
    left = store.stored_draft()
    _ = await window.next_pageshow()

    // If storage hasn't changed, this page may have a newer note that there was no room for.
    found = store.stored_draft()
    if found != left { store.write_draft(found) }
    if store.known_draft() is some(latest) and latest != @draft {
      @draft = latest
      @was_replaced = true
    }
  }
}

pub view UnsentForm(on.finish: Letter) {
  <DraftForm draft={edit @draft} on.finish={on.finish(value)}/>
}

// Whoever is handed the device next mustn't find the note in the form.
pub fn wipe() { @draft = blank_draft() }

pub fn wipe_as_copied(letter: Letter) {
  @copied.push(letter)
  wipe()
}

pub fn is_copied(letter: Letter) -> Bool { @copied.has(letter) }

// The screen that shredded a letter still has it after a wipe, and can give it back to be edited.
pub fn take_back(letter: Letter) { @draft = Draft.of(letter) }

fn blank_draft() -> Draft { Draft { seed: u32(Random.below(1 << 32)) } }

// A reload stays in its process. There the mark can only be from a duplicate of this tab.
fn draft_to_resume() -> Draft? {
  found = try store.known_draft()
  loading = window.performance.get_entries_by_type("navigation").first()
  is_reload = loading?.as<PerformanceNavigationTiming>()?.type == :reload
  if is_reload or not store.is_wiped(found.seed) { found } else { none }
}

// Chromium drops a sleeping page that's sent a message.
fn drop_sleeping_pages() {
  if @other_visits is some(channel) { channel.post_message(none) }
}

// A browser that blocks storage may refuse this too.
fn open_channel() -> BroadcastChannel? {
  BroadcastChannel("riffle.draft") catch _ { return none }
}
