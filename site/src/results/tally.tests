import test_tabs { BrowserTab, css }
import /site/src/letters/link
import /site/src/letters/mailbag { mailbag }
import /site/src/steps { board, lines, open_page, open_result, play, report_at, send }
import ./cases { five_moves, four_moves, par_moves, result_by }
import ./report { Report }

with test_tabs

fn tallies(tab: BrowserTab) -> List<Text> { tab.texts(css(".tally")) }

fn from_friends(tab: BrowserTab, part: Str) -> List<Text> {
  tab.texts(css("[aria-label='From your friends'] {part}"))
}

test "a result that's opened twice counts once, and doesn't start the letter" {
  set_time_limit(120s)
  tab = open_page("/#mailbag")
  expect tallies(tab) == []
  for _ in 0..2 {
    open_result(tab, result_by("Ann", four_moves, hint_count: 1))
  }

  tab.click("Mailbag")
  expect tab.texts(css("li:first-of-type :is(.standing, .tally)")) == ["Not started", "1 result"]
  tab.click("1 result")
  expect lines(tab) == ["Ann: 4 moves 1 hint"]
}

test "a letter's screen and its envelope count only friends" {
  set_time_limit(120s)
  tab = open_page()
  play(tab, four_moves)
  expect tallies(tab) == []
  other = open_page("/#lett")
  for name in ["Dee", "Ann", "Bo", "Cy", "Eve"] { open_result(other, result_by(name, four_moves)) }
  tab.click("5 results")
  expect lines(tab).size == 6
  tab.click("Mailbag")
  expect tallies(tab) == ["5 results"]
}

test "a result that beats par brings its letter to the front, not started, and leaves par alone" {
  set_time_limit(120s)
  code = "GF0X4InbQudc9shCPgwMWIXqwOiFAFx5rSVn"
  way = "Reverse right 3, Riffle 6, Cut 8, Riffle 6, Reverse left 2, Riffle 4, Reverse left 1"
  anns = Report { ..result_by("Ann", way), letter: link.decode(code) else panic("that's Jo's") }
  sams = "/{places.address_of(Letter { ..mailbag[0], sender: "Sam" })}"
  tab = open_page(each("/#lett", "/#letter={code}"))
  tab.visit(sams)
  open_result(tab, anns)
  expect lines(tab) == ["Ann: 7 moves 0 hints"] and tab.is_visible("Par 8")
  tab.click("Mailbag")
  expect from_friends(tab, "strong") == ["A letter from Jo", "A letter from Sam"]
  expect from_friends(tab, ".standing")[0] == "Not started"
  tab.click(css("a", showing: "A letter from Jo"))
  tab.click("Numbers")
  expect tab.attribute(board(), "aria-valuetext")
    == "After piece 6 of 12. Left: 9, 12, 2 upside down, 8 upside down, 11 upside down, 3. "
      + "Right: 5 upside down, 7, 1, 4 upside down, 10 upside down, 6 upside down."
  expect tallies(tab) == ["1 result"]

  tab.click("Mailbag")
  tab.click("Throw away: A letter from Jo")
  expect tab.has_text(css("dialog"), "Any results for it go too")
  tab.click("Throw away")
  tab.visit("/#letter={code}")
  expect tallies(tab) == []
}

test "a letter that's thrown away is as new, and another letter keeps its results" {
  set_time_limit(120s)
  letter = Letter { ..mailbag[0], sender: "Sam" }
  tab = open_page("/{places.address_of(letter)}")
  play(tab, par_moves)
  open_result(tab, result_by("Bo", five_moves))
  for label in ["Mailbag", "Throw away: A letter from Sam", "Throw away"] { tab.click(label) }
  expect tallies(tab) == ["1 result"]

  open_result(tab, Report { ..result_by("Cy", four_moves), letter })
  expect lines(tab) == ["Cy: 4 moves 0 hints"]
  for label in ["Watch: Cy’s result", "Cancel", "Go to your game"] { tab.click(label) }
  play(tab, four_moves)
  expect report_at(send(tab, "Al")) == Report { ..result_by("Al", four_moves), letter }
}

test "watching in another tab ends the first try, and a line that's removed stays away" {
  set_time_limit(120s)
  (first, second) = (open_page(), open_page("/#lett"))
  open_result(second, result_by("Cy", four_moves))
  open_result(second, result_by("Bo", five_moves))
  second.click("Watch: Cy’s result")
  second.click(css("dialog button", text: "Watch"))
  play(first, par_moves)
  first.reload()
  first.click("2 results")
  expect lines(first)
    == ["Cy: 4 moves 0 hints", "Bo: 5 moves 0 hints", "*You: 3 moves 0 hints retry"]
  expect first.count(css(".line [aria-label^='Remove']")) == 2

  for label in ["Remove: Bo’s result", "Cancel"] { first.click(label) }
  expect lines(first).size == 3
  for label in ["Remove: Bo’s result", "Remove", "Mailbag"] { first.click(label) }
  second.reload()
  expect lines(second) == ["Cy: 4 moves 0 hints", "*You: 3 moves 0 hints retry"]
  expect tallies(first) == ["1 result"]
}
