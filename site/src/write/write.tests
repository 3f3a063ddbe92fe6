import test_tabs { BrowserTab, css }
import /site/src/steps {
  alerts, answer, board, figures, follow_hints, open_page, question, shown_link, storage_of,
}

with test_tabs

test "a friend in another browser mends the note that was written" {
  set_time_limit(120s)
  writer = open_page("/#write")
  writer.type("Your note", "  Tea at four? ☕ <b>Bring cake.</b> ")
  writer.type("Signed (optional)", "Zoë")
  writer.click("Night")
  writer.click("12 Tricky")
  writer.click("Shred it")
  writer.click("Copy the link")
  expect writer.is_visible("Copied. Now paste it to your friend.")
  link = writer.copied() else panic("nothing was copied")
  expect link.starts_with("http") and link == shown_link(writer)

  friend = open_page("/#{link.cut('#').1 else ""}", browser: "friend")
  expect friend.texts(css("h1")) == ["A letter from Zoë"]
  par = friend.texts(css(".figures dd"))[2]
  expect writer.has_text(css(".panel"), "It’s in 12 strips, and par is {par}.")
  follow_hints(friend)
  expect figures(friend) == "Pieces 1 Moves {par} Par {par}"
  expect friend.name_of(board()) == "The letter says: Tea at four? ☕ <b>Bring cake.</b>"
}

test "a note that's blank or too long isn't shredded, and isn't lost" {
  tab = open_page("/#write")
  expect alerts(tab) == [] and tab.is_visible("240 characters left")
  tab.click("Shred it")
  expect alerts(tab) == ["Write a few words first."] and tab.is_focused("Your note")
  tab.paste("Your note", "é".repeat(243))
  tab.click("Shred it")
  expect alerts(tab) == ["That’s 3 characters too long."]
  expect tab.value("Your note") == "é".repeat(243)
}

test "a note that can't be seen is treated as a blank one, but a joined emoji is shredded" {
  set_time_limit(120s)
  tab = open_page("/#write")
  tab.paste("Your note", each("\u{200b}", "\u{200d} \u{2060}"))
  expect alerts(tab) == []
  tab.click("Shred it")
  expect alerts(tab) == ["Write a few words first."]

  tab.type("Your note", "")
  tab.paste("Your note", "👨\u{200d}👩\u{200d}👧")
  tab.click("Shred it")
  expect tab.texts(css("h1")) == ["Shredded!"]
}

test "a half-written note outlasts a look at another screen" {
  tab = open_page("/#write")
  tab.type("Your note", "Dear Sam")
  tab.click("Riffle the Shredded Letter")
  tab.click("Write a letter")
  expect tab.value("Your note") == "Dear Sam" and tab.is_visible("232 characters left")
}

test "a shredded note can be edited, but whoever is handed the device can't go back to it" {
  tab = open_page("/#write")
  tab.type("Your note", "Boo")
  tab.click("16 Tangled")
  tab.click("Shred it")
  tab.click("Edit the note")
  expect tab.value("Your note") == "Boo" and tab.is_checked("16 Tangled")
  tab.click("Shred it")
  tab.click("Mend it here")
  expect tab.texts(css("h1")) == ["A letter for you"] and figures(tab).starts_with("Pieces 16 ")
  tab.back()
  expect tab.value("Your note") == ""
}

test "another letter starts from a blank page" {
  tab = open_page("/#write")
  tab.type("Your note", "Boo")
  tab.click("Shred it")
  tab.click("Write another")
  answer(tab, "Write another")
  expect tab.value("Your note") == "" and alerts(tab) == []
}

test "a half-written note outlasts a reload" {
  tab = open_page("/#write")
  tab.type("Your note", "Dear Sam")
  tab.reload()
  expect tab.value("Your note") == "Dear Sam"
}

test "a shredded note whose link hasn't been taken outlasts a look at another screen" {
  tab = open_page("/#write")
  tab.type("Your note", "Dear Sam")
  tab.click("Shred it")
  tab.click("Riffle the Shredded Letter")
  tab.back()
  expect tab.value("Your note") == "Dear Sam"
}

type Stage = typed | too_long | shredded | edited_again
type Interruption = reload | back | another_screen | another_letter_and_reload

fn interrupt(tab: BrowserTab, interruption: Interruption) {
  match interruption {
    :reload => tab.reload()
    :back => {
      tab.back()
      tab.forward()
    }
    :another_screen => {
      tab.click("Mailbag")
      tab.click("Write a letter")
    }
    :another_letter_and_reload => {
      tab.click("Riffle the Shredded Letter")
      tab.reload()
      tab.back()
    }
  }
}

test "until its link is taken, nothing that was written or chosen is lost at any stage" {
  set_time_limit(120s)
  stage = each(Stage.all)
  note = if stage == :too_long { "é".repeat(243) } else { " Dear Sam,\n\n\"☕\" " }
  tab = open_page()
  tab.click("Write a letter")
  tab.paste("Your note", note)
  tab.paste("Signed (optional)", "Zoë")
  tab.click("Night")
  tab.click("12 Tricky")
  if stage != :typed { tab.click("Shred it") }
  link = if stage is :shredded | :edited_again { some(shown_link(tab)) } else { none }
  if stage == :edited_again { tab.click("Edit the note") }

  interrupt(tab, each(Interruption.all))
  expect tab.value("Your note").trim() == note.trim() and tab.value("Signed (optional)") == "Zoë"
  expect tab.is_checked("Night") and tab.is_checked("12 Tricky")
  if link is some(first_link) {
    tab.click("Shred it")
    expect shown_link(tab) == first_link
  }
}

type Taking = copy_button | copy_by_hand | mend_here | write_another

test "once its link is taken or it's given up, a note is gone from the form and from storage" {
  set_time_limit(120s)
  tab = open_page("/#write")
  tab.type("Your note", "Boo")
  tab.click("Shred it")
  expect tab.stored(:session, "riffle.draft")?.contains("Boo") == true
  match each(Taking.all) {
    :copy_button => tab.click("Copy the link")
    :copy_by_hand => tab.fire_event(css("input[readonly]"), "copy")
    :mend_here => tab.click("Mend it here")
    :write_another => {
      tab.click("Write another")
      answer(tab, "Write another")
    }
  }

  expect tab.stored(:session, "riffle.draft")?.contains("Boo") == false
  tab.click("Mailbag")
  tab.click("Write a letter")
  expect tab.value("Your note") == ""
}

test "a note can still be edited after its link was copied, and no other tab sees it" {
  tab = open_page("/#write")
  tab.type("Your note", "Boo")
  tab.click("Shred it")
  tab.click("Copy the link")
  tab.click("Edit the note")
  expect open_page("/#write").value("Your note") == ""
  tab.reload()
  expect tab.value("Your note") == "Boo"
}

test "Write another asks first, unless this very link has been copied" {
  set_time_limit(120s)
  tab = open_page("/#write")
  tab.type("Your note", "See you at six")
  tab.click("Shred it")
  link = shown_link(tab)
  tab.click("Write another")
  expect question(tab) == "Give up this note?"
  answer(tab, "Cancel")
  expect shown_link(tab) == link

  tab.click("Copy the link")
  tab.click("Edit the note")
  tab.type("Your note", "See you at seven")
  tab.click("Shred it")
  tab.click("Write another")
  answer(tab, "Write another")
  expect tab.value("Your note") == ""

  tab.type("Your note", "See you at eight")
  tab.click("Shred it")
  tab.click("Copy the link")
  tab.click("Write another")
  expect question(tab) == "" and tab.value("Your note") == ""
}

type Copying = not_at_all | by_button | by_hand
type Revision = unopened | nothing | note | sender | paper | level | note_and_back | elsewhere

fn reshred(tab: BrowserTab, change: fn()) {
  tab.click("Edit the note")
  change()
  tab.click("Shred it")
}

fn revise(tab: BrowserTab, revision: Revision) {
  match revision {
    :unopened => {}
    :nothing => reshred(tab, () => {})
    :note => reshred(tab, () => tab.type("Your note", "Hi"))
    :sender => reshred(tab, () => tab.type("Signed (optional)", "Al"))
    :paper => reshred(tab, () => tab.click("Night"))
    :level => reshred(tab, () => tab.click("12 Tricky"))
    :note_and_back => for note in ["Hi", "Boo"] { reshred(tab, () => tab.type("Your note", note)) }
    :elsewhere => reshred(tab, () => interrupt(tab, :another_screen))
  }
}

test "a note is given up unasked just when its link has been copied, and a no changes nothing" {
  set_time_limit(120s)
  copying = each(Copying.all)
  tab = open_page("/#write")
  for revision in Revision.all {
    tab.type("Your note", "Boo")
    tab.click("Shred it")
    match copying {
      :not_at_all => {}
      :by_button => tab.click("Copy the link")
      :by_hand => tab.press_in(css("input[readonly]"), "ctrl+c")
    }

    first_link = shown_link(tab)
    revise(tab, revision)
    is_copied = copying != :not_at_all and shown_link(tab) == first_link
    before = (tab.screen(), tab.stored(:session, "riffle.draft"))
    tab.click("Write another")
    expect question(tab) == if is_copied { "" } else { "Give up this note?" }
    if not is_copied {
      answer(tab, "Cancel")
      expect (tab.screen(), tab.stored(:session, "riffle.draft")) == before
      tab.click("Write another")
      answer(tab, "Write another")
    }

    expect tab.value("Your note") == ""
  }
}

test "a copy by hand takes the whole link, however little of it is selected" {
  set_time_limit(120s)
  tab = open_page("/#write")
  for i, keys in ["home", "home shift+right", "ctrl+a"] {
    tab.type("Your note", "{i}")
    tab.click("Shred it")
    link = shown_link(tab)
    for key in keys.words() { tab.press_in(css("input[readonly]"), key) }
    tab.press("ctrl+c")
    tab.click("Edit the note")
    tab.type("Your note", "")
    tab.press_in("Your note", "ctrl+v")
    expect tab.value("Your note") == link
  }
}

test "a wiped note isn't shown by a visit that's given an old copy of its tab's storage" {
  set_time_limit(120s)
  tab = open_page("/#write")
  tab.type("Your note", "Boo")
  old_copy = tab.stored(:session, "riffle.draft")
  tab.type("Your note", "Boo!")
  tab.click("Shred it")
  tab.click("Copy the link")
  is_taken_back = each(false, true)
  if is_taken_back { tab.click("Edit the note") }
  tab.store(:session, "riffle.draft", old_copy, is_heard: false)
  tab.visit("/?later#write")
  expect tab.value("Your note") == if is_taken_back { "Boo" } else { "" }
  expect storage_of(tab).all((key, text) => not "{key}{text else ""}".contains("Boo"))
}

test "a duplicate of a tab keeps its own note through a reload, when the other's is wiped" {
  set_time_limit(120s)
  (tab, duplicate) = (open_page("/#write"), open_page("/#write"))
  tab.type("Your note", "Boo")
  duplicate.store(:session, "riffle.draft", tab.stored(:session, "riffle.draft"), is_heard: false)
  tab.click("Shred it")
  tab.click("Copy the link")
  duplicate.reload()
  expect duplicate.value("Your note") == "Boo"
}
