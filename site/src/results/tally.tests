import test_tabs { BrowserTab, css }
import /site/src/cases {
  five_moves, four_moves, jos_link, par_moves, result_by, result_for_jo, signed_by,
}
import /site/src/steps {
  answer, board, friends_letters, friends_standings, idle_address, letter_from, lines, link_to,
  open_page, open_result, play, remove, report_at, send, throw_away,
}
import ./report { Report }

with test_tabs

fn tallies(tab: BrowserTab) -> List<Text> { tab.texts(css(".tally")) }

test "a result that's opened twice counts once, and doesn't start the letter" {
  set_time_limit(120s)
  tab = open_page("/#mailbag")
  expect tallies(tab) == []
  for _ in 0..2 {
    open_result(tab, result_by("Ann", four_moves, hint_count: 1))
  }

  tab.click("Mailbag")
  expect tab.texts(css("li:first-of-type :is(.standing, .tally)")) == ["Not started", "1 result"]
  tab.click("1 result")
  expect lines(tab) == ["Ann: 4 moves 1 hint"]
}

test "a letter's screen and its envelope count only friends" {
  set_time_limit(120s)
  tab = open_page()
  play(tab, four_moves)
  expect tallies(tab) == []
  other = open_page(idle_address)
  for name in ["Dee", "Ann", "Bo", "Cy", "Eve"] { open_result(other, result_by(name, four_moves)) }
  tab.click("5 results")
  expect lines(tab).size == 6
  tab.click("Mailbag")
  expect tallies(tab) == ["5 results"]
}

test "a result that beats par brings its letter to the front, not started, and leaves par alone" {
  set_time_limit(120s)
  tab = open_page(each(idle_address, jos_link))
  tab.visit(letter_from("Sam"))
  open_result(tab, result_for_jo("Ann"))
  expect lines(tab) == ["Ann: 7 moves 0 hints"] and tab.is_visible("Par 8")
  tab.click("Mailbag")
  expect friends_letters(tab) == ["A letter from Jo", "A letter from Sam"]
  expect friends_standings(tab)[0] == "Not started"
  tab.click(css("a", showing: "A letter from Jo"))
  tab.click("Numbers")
  expect tab.attribute(board(), "aria-valuetext")
    == "After piece 6 of 12. Left: 9, 12, 2 upside down, 8 upside down, 11 upside down, 3. "
      + "Right: 5 upside down, 7, 1, 4 upside down, 10 upside down, 6 upside down."
  expect tallies(tab) == ["1 result"]

  tab.click("Mailbag")
  tab.click("Throw away: A letter from Jo")
  expect tab.has_text(css("dialog"), "Any results for it go too")
  answer(tab, "Throw away")
  tab.visit(jos_link)
  expect tallies(tab) == []
}

test "a letter that's thrown away is as new, and another letter keeps its results" {
  set_time_limit(120s)
  letter = signed_by("Sam")
  tab = open_page(link_to(letter))
  play(tab, par_moves)
  open_result(tab, result_by("Bo", five_moves))
  throw_away(tab, "Sam")
  expect tallies(tab) == ["1 result"]

  open_result(tab, Report { ..result_by("Cy", four_moves), letter })
  expect lines(tab) == ["Cy: 4 moves 0 hints"]
  tab.click("Watch: Cy’s result")
  answer(tab, "Cancel")
  tab.click("Go to your game")
  play(tab, four_moves)
  expect report_at(send(tab, "Al")) == Report { ..result_by("Al", four_moves), letter }
}

test "watching in another tab ends the first try, and a line that's removed stays away" {
  set_time_limit(120s)
  (first, second) = (open_page(), open_page(idle_address))
  open_result(second, result_by("Cy", four_moves))
  open_result(second, result_by("Bo", five_moves))
  second.click("Watch: Cy’s result")
  answer(second, "Watch")
  play(first, par_moves)
  first.reload()
  first.click("2 results")
  expect lines(first)
    == ["Cy: 4 moves 0 hints", "Bo: 5 moves 0 hints", "*You: 3 moves 0 hints retry"]
  expect first.count(css(".line [aria-label^='Remove']")) == 2

  first.click("Remove: Bo’s result")
  answer(first, "Cancel")
  expect lines(first).size == 3
  remove(first, "Bo")
  first.click("Mailbag")
  second.reload()
  expect lines(second) == ["Cy: 4 moves 0 hints", "*You: 3 moves 0 hints retry"]
  expect tallies(first) == ["1 result"]
}
