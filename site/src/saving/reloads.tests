// What one tab gets back after a reload, or after a visit to other letters.
import test_tabs
import /site/src/cases { aunt_beas_letter }
import /site/src/letters/built_in
import /site/src/letters/letter { Letter }
import /site/src/steps {
  figures, letter_from, link_to, message, open_page, play, start_over, verdict,
}

with test_tabs

test "a reload keeps the moves, the tape and the hints" {
  set_time_limit(120s)
  tab = open_page()
  play(tab, "Riffle 4")
  tab.click("Hint")
  tab.reload()
  expect figures(tab) == "Pieces 5 Moves 1 Par 3"
    and message(tab) == "Everything is where you left it."
  play(tab, "Cut 3, Riffle 2")
  tab.reload()
  expect verdict(tab) == ["Right on par!", "Mended in 3 moves, with 1 hint. Par is 3."]
  tab.click("Try again")
  tab.reload()
  expect figures(tab) == "Pieces 8 Moves 0 Par 3"
}

test "an undo and a fresh start are saved at once, and a reload can't peel off tape" {
  set_time_limit(120s)
  tab = open_page()
  play(tab, "Cut 1, Reverse left 2")
  tab.reload()
  tab.click("Undo")
  tab.reload()
  expect figures(tab) == "Pieces 7 Moves 1 Par 3" and tab.is_disabled("Undo")
  start_over(tab)
  tab.reload()
  expect figures(tab) == "Pieces 8 Moves 0 Par 3"
}

test "a reload drops a move that's still in the air, and keeps the ones before it" {
  tab = open_page()
  play(tab, "Cut 1")
  tab.click("Reverse left")
  tab.reload()
  expect figures(tab) == "Pieces 7 Moves 1 Par 3"
}

test "a letter keeps its tape when twelve more arrive" {
  set_time_limit(120s)
  address = letter_from("Sam")
  tab = open_page(address)
  play(tab, "Riffle 4")
  for i in 1..=12 {
    tab.visit(link_to(Letter { ..aunt_beas_letter, note: "{i}" }))
  }

  tab.visit(address)
  expect figures(tab) == "Pieces 5 Moves 1 Par 3"
}
