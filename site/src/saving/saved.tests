import test_tabs { css, role, wait }
import /site/src/letters/letter { Letter }
import /site/src/letters/mailbag { mailbag }
import /site/src/steps {
  board, friends_letters, friends_standings, is_warning, letter_from, link_to, message, open_page,
  play, score, standings, storage_of, throw_away, verdict,
}
import /site/src/cases { aunt_beas_letter, par_moves }

with test_tabs

test "a reload keeps the moves, the tape and the hints" {
  set_time_limit(120s)
  tab = open_page()
  play(tab, "Riffle 4")
  tab.click("Hint")
  tab.reload()
  expect score(tab) == "Pieces 5 Moves 1 Par 3"
    and message(tab) == "Everything is where you left it."
  play(tab, "Cut 3, Riffle 2")
  tab.reload()
  expect verdict(tab) == ["Right on par!", "Mended in 3 moves, with 1 hint. Par is 3."]
  tab.click("Try again")
  tab.reload()
  expect score(tab) == "Pieces 8 Moves 0 Par 3"
}

test "an undo and a fresh start are saved at once, and a reload can't peel off tape" {
  set_time_limit(120s)
  tab = open_page()
  play(tab, "Cut 1, Reverse left 2")
  tab.reload()
  tab.click("Undo")
  tab.reload()
  expect score(tab) == "Pieces 7 Moves 1 Par 3" and tab.is_disabled("Undo")
  steps.start_over(tab)
  tab.reload()
  expect score(tab) == "Pieces 8 Moves 0 Par 3"
}

test "a reload drops a move that's still in the air, and keeps the ones before it" {
  tab = open_page()
  play(tab, "Cut 1")
  tab.click("Reverse left")
  tab.reload()
  expect score(tab) == "Pieces 7 Moves 1 Par 3"
}

test "two tabs that play different letters at once both keep their games" {
  first = open_page()
  second = open_page(link_to(mailbag[2]))
  first.click("Riffle")
  play(second, "Reverse left 1")
  first.reload()
  second.reload()
  expect score(first) == "Pieces 5 Moves 1 Par 3" and score(second).contains("Moves 1 ")
}

test "a hint in a tab that has fallen behind doesn't replace the later game" {
  set_time_limit(120s)
  first = open_page()
  behind = open_page()
  play(first, "Riffle 4")
  behind.click("Hint")
  first.reload()
  expect score(first) == "Pieces 5 Moves 1 Par 3"
}

test "a move in a tab that has fallen behind doesn't peel off tape, and that tab catches up" {
  set_time_limit(120s)
  first = open_page()
  behind = open_page()
  play(first, "Riffle 4")
  play(behind, "Cut 1")
  first.reload()
  expect score(first) == "Pieces 5 Moves 1 Par 3"
  expect score(behind) == score(first) and message(behind).contains("another tab")
  play(behind, "Cut 3, Riffle 2")
  expect score(behind) == "Pieces 1 Moves 3 Par 3"
}

test "Undo in a tab that has fallen behind doesn't shred a mended letter" {
  set_time_limit(120s)
  first = open_page()
  play(first, "Reverse left 1, Reverse left 1")
  behind = open_page()
  play(first, par_moves)
  behind.click("Undo")
  first.reload()
  expect score(first) == "Pieces 1 Moves 5 Par 3"
  expect score(behind) == score(first) and message(behind).contains("another tab")
}

test "Try again in a tab that has fallen behind doesn't wipe the next try unasked" {
  set_time_limit(120s)
  first = open_page()
  play(first, par_moves)
  behind = open_page()
  first.click("Try again")
  play(first, "Riffle 4")
  behind.click("Try again")
  first.reload()
  expect score(first) == "Pieces 5 Moves 1 Par 3"
  expect score(behind) == score(first) and message(behind).contains("another tab")
}

test "of two moves that are in the air at once, the first to land keeps its tape" {
  first = open_page()
  second = open_page()
  second.click("Scissors right")
  first.click("Riffle")
  second.click("Reverse left")
  second.hide()
  wait(3s)
  second.show()
  wait(3s)
  expect score(first) == "Pieces 5 Moves 1 Par 3" and score(second) == score(first)
}

test "a tab that slept through another's saves still can't replace them" {
  set_time_limit(120s)
  elsewhere = open_page(browser: "other")
  play(elsewhere, "Riffle 4")
  tab = open_page()
  tab.click("Hint")
  tab.store(:local, "riffle.journal", elsewhere.stored(:local, "riffle.journal"), is_heard: false)
  play(tab, "Cut 1")
  expect score(tab) == "Pieces 5 Moves 1 Par 3" and tab.count(css(".hinted")) == 0
}

test "a tab keeps its game when another throws the letter away" {
  set_time_limit(120s)
  tab = open_page(letter_from("Sam"))
  play(tab, "Riffle 4")
  throw_away(open_page("/#mailbag"), "Sam")
  play(tab, "Cut 3")
  tab.reload()
  expect score(tab) == "Pieces 4 Moves 2 Par 3"
}

test "a letter can be started over, and tried again, while storage is full" {
  set_time_limit(120s)
  tab = open_page()
  play(tab, "Cut 1")
  tab.set_storage_full(true)
  steps.start_over(tab)
  play(tab, par_moves)
  expect score(tab) == "Pieces 1 Moves 3 Par 3"
  tab.click("Try again")
  expect score(tab) == "Pieces 8 Moves 0 Par 3"
}

test "a finish while storage is full warns once, and costs this tab none of its unsaved games" {
  set_time_limit(120s)
  tab = open_page(link_to(mailbag[1]))
  tab.set_storage_full(true)
  play(tab, "Riffle 4")
  tab.click("Riffle the Shredded Letter")
  play(tab, par_moves)
  expect is_warning(tab)
  tab.click("Mailbag")
  expect standings(tab)[..2] == ["Your best: 3 moves", "Under way, in 5 pieces"]
}

test "a letter keeps its tape when twelve more arrive" {
  set_time_limit(120s)
  address = letter_from("Sam")
  tab = open_page(address)
  play(tab, "Riffle 4")
  for i in 1..=12 {
    tab.visit(link_to(Letter { ..aunt_beas_letter, note: "{i}" }))
  }

  tab.visit(address)
  expect score(tab) == "Pieces 5 Moves 1 Par 3"
}

test "when storage is full, the page warns and drops no letter to make room" {
  set_time_limit(120s)
  tab = open_page("/#write")
  for i in 1..=13 {
    tab.visit(link_to(Letter { ..aunt_beas_letter, note: "{i}" }))
  }

  kept = storage_of(tab)
  expect not is_warning(tab)
  tab.set_storage_full(true)
  tab.click("Riffle the Shredded Letter")
  play(tab, "Riffle 4")
  expect is_warning(tab)
  expect storage_of(tab) == kept
  tab.click("Mailbag")
  tab.click("Show older")
  expect friends_letters(tab).size == 13
}

test "letters that two tabs open by turns are all kept" {
  set_time_limit(120s)
  tabs = [open_page("/#mailbag"), open_page("/#mailbag")]
  for i in 0..14 {
    tabs[i % 2].visit(link_to(Letter { ..aunt_beas_letter, note: "{i}" }))
  }

  for tab in tabs { tab.click("Riffle") }
  wait(5s)
  tabs[0].click("Mailbag")
  tabs[0].click("Show older")
  expect friends_standings(tabs[0])
    == List<Text>.filled_by(14, i => if i < 2 { "Under way, in 5 pieces" } else { "Not started" })
}

const first_versions_journal = `{"entries":[{"code":"_____1VPhE6LPUWZ9BuR","moves":[{"shuffle":"cut","gap":6},{"shuffle":"reverse_left","gap":1}],"hint_count":2,"fewest_moves":7}]}`

// This letter starts as 8 4 2 6 3 1 5 7.
test "a game that the first version saved is still restored" {
  tab = open_page("/#write")
  tab.store(:local, "riffle.journal", first_versions_journal)
  tab.visit("/#letter=_____1VPhE6LPUWZ9BuR")
  tab.click("Numbers")
  expect tab.attribute(board(), "aria-valuetext")
    == "After piece 3 of 7. Left: 5 upside down, 7 to 8, 4. Right: 2, 6, 3, 1."
  expect tab.stored(:local, "riffle.journal") == first_versions_journal
}

test "the game goes on when storage is damaged or full" {
  tab = open_page()
  tab.store(:local, "riffle.journal", "\{nonsense")
  tab.reload()
  tab.set_storage_full(true)
  play(tab, "Riffle 4")
  expect score(tab) == "Pieces 5 Moves 1 Par 3"
}
