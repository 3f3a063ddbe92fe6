import test_tabs { BrowserTab, becomes_true, css, wait }
import /site/src/cases {
  aunt_beas_letter, five_moves, four_moves, other_par_moves, par_moves, result_by,
}
import /site/src/desk/reading { Original, Picture, open_letter }
import /site/src/steps {
  answer, board, figures, idle_address, lines, message, open_page, open_result, play, question,
  report_at, send, start_over,
}

with test_tabs

const caution = "Watching gives the letter away, and ends your first try."

// This looks in the labels too. Every move is named with the words "after piece".
fn spoilers(tab: BrowserTab) -> Text {
  ["flowerpot", "after piece", "Cut"]
    .filter(word => tab.screen().contains(word) or tab.count(css("[aria-label*='{word}']")) > 0)
    .join(", ")
}

fn listed(tab: BrowserTab) -> List<Text> { tab.texts(css(".moves li")) }

test "a result is acted out with its tape after a yes, and your own game stays as it was" {
  set_time_limit(240s)
  original = Original(aunt_beas_letter)
  tab = open_letter(aunt_beas_letter)
  play(tab, "Riffle 4")
  tab.click("Hint")
  own_game = tab.stored(:local, "riffle.journal")
  open_result(tab, result_by("Cy", four_moves))
  expect original.row_in(Picture(tab, board())) == "6 2 4 1 7 3 8 5"
  tab.click("Watch: Cy’s result")
  answer(tab, "Watch")
  picture = Picture(tab, board())
  expect listed(tab) == [
    "Cut after piece 1 1 taped",
    "Riffle after piece 4 3 taped",
    "Riffle after piece 3 2 taped",
    "Cut after piece 1 1 taped",
  ]
  expect becomes_true(10s, () => message(tab) == "Cy’s move 2 of 4: Riffle after piece 4.")
  expect original.row_in(picture) == "2 4 1 7 | 3 8 5-6"
  expect becomes_true(10s, () => message(tab).starts_with("Cy’s move 3"))
  tab.click("Pause")
  wait(30s)
  expect original.row_in(picture) == "2-3-4 8 1 | 5-6-7"
  expect tab.texts(css("li[aria-current]")) == ["Riffle after piece 3 2 taped"]
  tab.click("Go on")
  expect becomes_true(10s, () => message(tab).starts_with("Cy’s move 4"))
  expect original.row_in(picture) == "2-3-4-5-6-7-8 | 1"
  expect tab.stored(:local, "riffle.journal") == own_game

  tab.click("Go to your game")
  wait(3s)
  expect original.row_in(Picture(tab, board())) == "6-7 2-3-4 | 8 1 5"
  expect figures(tab) == "Pieces 5 Moves 1 Par 3"
  play(tab, "Cut 3, Riffle 2")
  tab.back()
  expect lines(tab) == ["Cy: 4 moves 0 hints", "*You: 3 moves 1 hint retry"]
}

test "saying no shows nothing, saves nothing and keeps the first try" {
  set_time_limit(120s)
  tab = open_page()
  play(tab, "Riffle 4")
  tab.click("Hint")
  open_result(tab, result_by("Cy", four_moves))
  before = (tab.screen(), tab.stored(:local, "riffle.scores"))
  tab.click("Watch: Cy’s result")
  expect question(tab) == "Watch this result?" and tab.is_visible(caution) and spoilers(tab) == ""
  answer(tab, "Cancel")
  wait(20s)
  expect spoilers(tab) == "" and (tab.screen(), tab.stored(:local, "riffle.scores")) == before
  tab.click("Go to your game")
  play(tab, "Cut 3, Riffle 2")
  tab.back()
  expect lines(tab) == ["*You: 3 moves 1 hint", "Cy: 4 moves 0 hints"]
}

test "Watch still asks after Start over, but not after a yes" {
  set_time_limit(120s)
  tab = open_page()
  play(tab, "Riffle 4")
  start_over(tab)
  open_result(tab, result_by("Cy", four_moves))
  tab.click("Watch: Cy’s result")
  expect question(tab) == "Watch this result?" and tab.is_visible(caution) and spoilers(tab) == ""
  answer(tab, "Watch")
  tab.reload()
  tab.click("Watch: Cy’s result")
  expect question(tab) == ""
  wait(20s)
  expect message(tab) == "The letter is whole again."
    and spoilers(tab) == "flowerpot, after piece, Cut"
  tab.click("Stop watching")
  expect listed(tab) == [] and message(tab) == ""
}

test "once the letter is mended Watch doesn't ask, and doesn't make that finish a retry" {
  set_time_limit(120s)
  tab = open_page()
  play(tab, four_moves)
  open_result(tab, result_by("Bo", other_par_moves))
  open_result(tab, result_by("Bo", par_moves))
  tab.click("Watch: Bo’s result")
  expect question(tab) == "" and message(tab) == "Bo’s move 1 of 3: Cut after piece 3."
  tab.click("Go to your game")
  expect report_at(send(tab, "Al")) == result_by("Al", four_moves)
}

test "watching You plays your highest-ranking finish, in place of one that's paused" {
  set_time_limit(120s)
  tab = open_page()
  for way in [five_moves, par_moves] {
    play(tab, way)
    tab.click("Try again")
  }

  open_result(tab, result_by("Cy", four_moves))
  tab.click("Watch: Cy’s result")
  wait(5s)
  tab.click("Pause")
  tab.click("Watch: Your result")
  for i, move in [
    "Riffle after piece 4",
    "Reverse left after piece 2",
    "Reverse right after piece 2",
    "Cut after piece 3",
    "Riffle after piece 2",
  ] {
    expect becomes_true(10s, () => message(tab) == "Your move {i + 1} of 5: {move}.")
  }
}

test "watching stops if another tab betters the line" {
  set_time_limit(120s)
  (tab, other) = (open_page(idle_address), open_page(idle_address))
  open_result(tab, result_by("Bo", five_moves))
  tab.click("Watch: Bo’s result")
  answer(tab, "Watch")
  open_result(other, result_by("Cy", four_moves))
  expect message(tab).starts_with("Bo’s move 1 of 5")
  open_result(other, result_by("Bo", other_par_moves))
  expect lines(tab)[0] == "Bo: 3 moves 0 hints" and message(tab) == "" and listed(tab) == []
}

test "a long list of moves keeps the present one in view" {
  set_time_limit(120s)
  tab = open_page(idle_address)
  tab.resize(320, 640)
  tab.set_reduced_motion(true)
  open_result(tab, result_by("Ann", "Reverse left 1, ".repeat(300) + par_moves))
  tab.click("Watch: Ann’s result")
  answer(tab, "Watch")
  expect listed(tab).size == 303
  wait(30s)
  (list, marked) = (tab.bounding_box(css(".moves")), tab.bounding_box(css("li[aria-current]")))
  expect message(tab).starts_with("Ann’s move 28 of 303")
  expect list.y <= marked.y and marked.y + marked.height <= min(list.y + list.height, 640.0)
}
