import test_tabs { BrowserTab, css, wait }
import /site/src/cases { par_moves }
import /site/src/steps { board, figures, message, open_page, play, start_over, verdict }

with test_tabs

fn listed(tab: BrowserTab, title: Str) -> List<Text> {
  tab.texts(css("ol[aria-label='{title}'] li"))
}

test "a longer way round is compared with par, move by move" {
  tab = open_page()
  play(tab, "Reverse left 1, Reverse left 1")
  tab.click("Hint")
  tab.click("Hint")
  play(tab, par_moves)
  expect verdict(tab) == ["2 over par", "Mended in 5 moves, with 1 hint. Par is 3."]

  par: List<Text> = [
    "Riffle after piece 4 3 taped",
    "Cut after piece 3 1 taped",
    "Riffle after piece 2 3 taped",
  ]
  expect listed(tab, "Par solution") == par
  expect listed(tab, "Your moves")
    == ["Reverse left after piece 1", "Reverse left after piece 1"] + par
  expect tab.name_of(board()).starts_with("The letter says: The spare key is under")
}

test "the par solution can be watched, stopped, and left for another try" {
  tab = open_page()
  play(tab, par_moves)
  expect verdict(tab) == ["Right on par!", "Mended in 3 moves. Par is 3."]
  tab.click("Watch the par solution")
  expect message(tab) == "Par move 1 of 3: Riffle after piece 4."
  wait(5s)
  expect message(tab) == "Par move 2 of 3: Cut after piece 3."
  expect tab.texts(css("li[aria-current]")) == ["Cut after piece 3 1 taped"]
  wait(10s)
  expect message(tab) == "The letter is whole again."

  tab.click("Watch the par solution")
  tab.click("Stop watching")
  expect message(tab) == "The letter is whole again."

  tab.click("Watch the par solution")
  tab.click("Try again")
  wait(5s)
  expect figures(tab) == "Pieces 8 Moves 0 Par 3" and message(tab).starts_with("Slide the scissors")
}

test "a par solution that's stopped while it's paused plays right through the next time" {
  set_time_limit(120s)
  tab = open_page()
  play(tab, par_moves)
  expect not tab.is_visible("Pause")
  tab.click("Watch the par solution")
  wait(2s)
  tab.click("Pause")
  expect tab.is_focused("Go on")
  tab.click("Stop watching")
  expect message(tab) == "The letter is whole again." and not tab.is_visible("Go on")

  tab.click("Watch the par solution")
  expect tab.is_visible("Pause")
  wait(15s)
  expect message(tab) == "The letter is whole again." and not tab.is_visible("Pause")
}

test "a hint that's asked for again after a reload or a visit to the mailbag counts once" {
  set_time_limit(120s)
  tab = open_page()
  tab.click("Hint")
  tab.reload()
  tab.click("Hint")
  play(tab, "Riffle 4")
  tab.click("Hint")
  tab.click("Mailbag")
  tab.back()
  tab.click("Hint")
  play(tab, "Cut 3, Riffle 2")
  expect verdict(tab) == ["Right on par!", "Mended in 3 moves, with 2 hints. Par is 3."]
}

test "hints from before starting over aren't counted" {
  tab = open_page()
  tab.click("Hint")
  play(tab, "Cut 1")
  start_over(tab)
  play(tab, par_moves)
  expect verdict(tab) == ["Right on par!", "Mended in 3 moves. Par is 3."]
}
