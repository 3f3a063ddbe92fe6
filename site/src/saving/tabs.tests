// Two tabs that act by turns. Those that act at the same instant are in together.tests.
import test_tabs { css, wait }
import /site/src/cases {
  aunt_beas_letter, five_moves, four_moves, jos_link, maxs_link, par_moves, result_by,
}
import /site/src/letters/built_in { built_in_letters }
import /site/src/letters/letter { Letter }
import /site/src/steps {
  figures, friends_letters, friends_standings, idle_address, letter_from, link_to, message, names,
  open_page, open_result, play, report_at, send, storage_of, throw_away,
}

with test_tabs

test "two tabs that play different letters at once both keep their games" {
  first = open_page()
  second = open_page(link_to(built_in_letters[2]))
  first.click("Riffle")
  play(second, "Reverse left 1")
  first.reload()
  second.reload()
  expect figures(first) == "Pieces 5 Moves 1 Par 3" and figures(second).contains("Moves 1 ")
}

test "a hint in a tab that has fallen behind doesn't replace the later game" {
  set_time_limit(120s)
  first = open_page()
  behind = open_page()
  play(first, "Riffle 4")
  behind.click("Hint")
  first.reload()
  expect figures(first) == "Pieces 5 Moves 1 Par 3"
}

test "a move in a tab that has fallen behind doesn't peel off tape, and that tab catches up" {
  set_time_limit(120s)
  first = open_page()
  behind = open_page()
  play(first, "Riffle 4")
  play(behind, "Cut 1")
  first.reload()
  expect figures(first) == "Pieces 5 Moves 1 Par 3"
  expect figures(behind) == figures(first) and message(behind).contains("another tab")
  play(behind, "Cut 3, Riffle 2")
  expect figures(behind) == "Pieces 1 Moves 3 Par 3"
}

test "Undo in a tab that has fallen behind doesn't shred a mended letter" {
  set_time_limit(120s)
  first = open_page()
  play(first, "Reverse left 1, Reverse left 1")
  behind = open_page()
  play(first, par_moves)
  behind.click("Undo")
  first.reload()
  expect figures(first) == "Pieces 1 Moves 5 Par 3"
  expect figures(behind) == figures(first) and message(behind).contains("another tab")
}

test "Try again in a tab that has fallen behind doesn't wipe the next try unasked" {
  set_time_limit(120s)
  first = open_page()
  play(first, par_moves)
  behind = open_page()
  first.click("Try again")
  play(first, "Riffle 4")
  behind.click("Try again")
  first.reload()
  expect figures(first) == "Pieces 5 Moves 1 Par 3"
  expect figures(behind) == figures(first) and message(behind).contains("another tab")
}

test "of two moves that are in the air at once, the first to land keeps its tape" {
  first = open_page()
  second = open_page()
  second.click("Scissors right")
  first.click("Riffle")
  second.click("Reverse left")
  second.hide()
  wait(3s)
  second.show()
  wait(3s)
  expect figures(first) == "Pieces 5 Moves 1 Par 3" and figures(second) == figures(first)
}

test "a tab that slept through another's saves still can't replace them" {
  set_time_limit(120s)
  elsewhere = open_page(browser: "other")
  play(elsewhere, "Riffle 4")
  tab = open_page()
  tab.click("Hint")
  tab.store(:local, "riffle.journal", elsewhere.stored(:local, "riffle.journal"), is_heard: false)
  play(tab, "Cut 1")
  expect figures(tab) == "Pieces 5 Moves 1 Par 3" and tab.count(css(".hinted")) == 0
}

test "a tab keeps its game when another throws the letter away" {
  set_time_limit(120s)
  tab = open_page(letter_from("Sam"))
  play(tab, "Riffle 4")
  throw_away(open_page("/#mailbag"), "Sam")
  play(tab, "Cut 3")
  tab.reload()
  expect figures(tab) == "Pieces 4 Moves 2 Par 3"
}

test "letters that two tabs open by turns are all kept" {
  set_time_limit(120s)
  tabs = [open_page("/#mailbag"), open_page("/#mailbag")]
  for i in 0..14 {
    tabs[i % 2].visit(link_to(Letter { ..aunt_beas_letter, note: "{i}" }))
  }

  for tab in tabs { tab.click("Riffle") }
  wait(5s)
  tabs[0].click("Mailbag")
  tabs[0].click("Show older")
  expect friends_standings(tabs[0])
    == List<Text>.filled_by(14, i => if i < 2 { "Under way, in 5 pieces" } else { "Not started" })
}

test "a tab that slept through another's results doesn't save over them" {
  set_time_limit(120s)
  elsewhere = open_page(idle_address, browser: "other")
  open_result(elsewhere, result_by("Cy", four_moves))
  tab = open_page()
  for key, text in storage_of(elsewhere) { tab.store(:local, key, text, is_heard: false) }
  play(tab, par_moves)
  open_result(tab, result_by("Bo", five_moves))
  tab.reload()
  expect names(tab) == "*You Cy Bo"
}

test "a hint in a tab that has fallen behind doesn't move its letter in the mailbag" {
  set_time_limit(120s)
  (first, behind) = (open_page(jos_link), open_page(jos_link))
  play(first, "Reverse right 3")
  first.visit(maxs_link)
  behind.click("Hint")
  first.click("Mailbag")
  expect friends_letters(first) == ["A letter from Max", "A letter from Jo"]
}

test "Try again gives a retry, though another tab has thrown the letter away" {
  set_time_limit(120s)
  tab = open_page(letter_from("Sam"))
  play(tab, par_moves)
  throw_away(open_page("/#mailbag"), "Sam")
  tab.click("Try again")
  play(tab, par_moves)
  expect report_at(send(tab, "Al"))?.finish.is_first_try == false
}

test "a tab that slept through another's saves opens a letter at its saved game" {
  set_time_limit(120s)
  elsewhere = open_page(browser: "other")
  play(elsewhere, "Riffle 4")
  tab = open_page(idle_address)
  for key, text in storage_of(elsewhere) { tab.store(:local, key, text, is_heard: false) }
  tab.click("Mend another letter")
  expect figures(tab) == "Pieces 5 Moves 1 Par 3"
}
