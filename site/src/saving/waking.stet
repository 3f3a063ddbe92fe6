// The browser may keep a page asleep while later visits in its tab go on, and it hears nothing of
// what they save. So it reads storage again when Back or Forward wakes it. The note does that for
// itself, in write/unsent.stet.
import browser
import ./saved
import ./store

// This turns true again once storage has been read. A var that starts from what's saved needs a
// task that runs while it's true, to take that up again.
pub var is_awake = true

task follow_later_visits {
  loop {
    _ = await window.next_pagehide()
    @is_awake = false
    _ = await window.next_pageshow()
    saved.refresh()
    store.read_preferences_again()
    @is_awake = true
  }
}
