import test_tabs { BrowserTab, css, wait }
import /site/src/cases {
  aunt_beas_letter, five_moves, four_moves, jos_letter, maxs_link, par_moves, result_by,
  result_for_jo, signed_by, two_spins_then_par,
}
import /site/src/desk/reading { Original, Picture, open_large }
import /site/src/letters/built_in { built_in_letters }
import /site/src/play/words as play_words
import /site/src/steps {
  answer, board, dialog_button, figures, friends_letters, friends_standings, idle_address, lines,
  link_to, message, open_page, open_result, play, question, report_at, scoreboard, send, standings,
  throw_away, verdict, wait_for_move, watch,
}
import ./report { Report }

with test_tabs

const button = "Take over from here"

fn cy() -> Report { result_by("Cy", four_moves) }

fn bo() -> Report { result_by("Bo", five_moves, hint_count: 2) }

fn dee() -> Report { result_by("Dee", two_spins_then_par) }

// This reads the board's pixels. The scissors start in the middle of the row.
fn row(tab: BrowserTab, letter: Letter = aunt_beas_letter) -> Text {
  wait(3s)
  Original(letter).row_in(Picture(tab, board()))
}

// What Aunt Bea's envelope says. This comes back to where it was.
fn envelope(tab: BrowserTab) -> Text {
  tab.click("Mailbag")
  standing = standings(tab)[0]
  tab.back()
  standing
}

fn scoreboard_lines(tab: BrowserTab) -> List<Text> {
  tab.visit(scoreboard)
  found = lines(tab)
  tab.back()
  found
}

test "a line's earlier moves become a saved game, whose finish is sent as a retry" {
  set_time_limit(240s)
  tab = open_large(idle_address)
  watch(tab, cy(), 1)
  expect tab.is_disabled(button)
  wait_for_move(tab, 3)
  tab.click("Pause")
  tab.click(button)
  expect message(tab) == "You took over 2 moves from Cy’s result."
  expect row(tab) == "2-3-4 8 | 1 5-6-7" and figures(tab) == "Pieces 4 Moves 2 Par 3"
  expect envelope(tab) == "Under way, in 4 pieces"
    and scoreboard_lines(tab) == ["Cy: 4 moves 0 hints"]
  expect message(tab) == "Everything is where you left it."
  tab.reload()
  tab.press("u")
  expect message(tab) == play_words.tape_is_for_good and figures(tab) == "Pieces 4 Moves 2 Par 3"
  play(tab, "Riffle 3, Cut 1")
  expect tab.texts(css("[aria-label='Your moves'] li")) == [
    "Cut after piece 1 1 taped",
    "Riffle after piece 4 3 taped",
    "Riffle after piece 3 2 taped",
    "Cut after piece 1 1 taped",
  ]
  expect report_at(send(tab, "Al")) == result_by("Al", four_moves, is_first_try: false)
}

test "a line that's playing is taken over with its hints, and the finish counts as any other" {
  set_time_limit(240s)
  tab = open_large(idle_address)
  watch(tab, bo(), 2)
  tab.click(button)
  expect row(tab) == "6-7 2-3-4 | 8 1 5"
  play(tab, "Cut 3, Riffle 2")
  expect verdict(tab) == ["Right on par!", "Mended in 3 moves, with 2 hints. Par is 3."]
  expect report_at(send(tab, "Al"))
    == result_by("Al", par_moves, hint_count: 2, is_first_try: false)
  expect scoreboard_lines(tab) == ["Bo: 5 moves 2 hints", "*You: 3 moves 2 hints retry"]
  expect envelope(tab) == "Your best: 3 moves"
}

test "a move that's in the air isn't taken over, and the next hint adds one" {
  set_time_limit(240s)
  tab = open_large(idle_address)
  watch(tab, bo(), 4)
  wait(1600ms)
  tab.click("Pause")
  expect message(tab).starts_with("Bo’s move 4") and row(tab).contains("?")
  tab.click(button)
  expect row(tab) == "4'-3'-2' 7'-6'-5' | 1' 8'" and figures(tab) == "Pieces 4 Moves 3 Par 3"
  tab.click("Hint")
  play(tab, "Cut 3, Riffle 2")
  expect verdict(tab) == ["2 over par", "Mended in 5 moves, with 3 hints. Par is 3."]
}

test "a move that was taken over can be undone if it taped nothing" {
  set_time_limit(240s)
  tab = open_large(idle_address)
  watch(tab, dee(), 2)
  tab.click(button)
  expect row(tab) == "6' 2 4 1 | 7 3 8 5" and figures(tab) == "Pieces 8 Moves 1 Par 3"
  tab.click("Undo")
  expect row(tab) == "6 | 2 4 1 7 3 8 5" and figures(tab) == "Pieces 8 Moves 0 Par 3"
}

test "one press replaces a game and its hint, when the row has all of that game's tape" {
  set_time_limit(240s)
  tab = open_large("/")
  play(tab, "Riffle 4")
  tab.click("Hint")
  watch(tab, cy(), 3)
  tab.click(button)
  expect row(tab) == "2-3-4 8 | 1 5-6-7" and figures(tab) == "Pieces 4 Moves 2 Par 3"
  play(tab, "Riffle 3, Cut 1")
  expect verdict(tab) == ["1 over par", "Mended in 4 moves. Par is 3."]
}

test "taking over your own line keeps your best finish until it's beaten, and your first try" {
  set_time_limit(240s)
  tab = open_page()
  play(tab, five_moves)
  if each(true, false) { tab.click("Try again") }
  open_result(tab, cy())
  tab.click("Watch: Your result")
  wait_for_move(tab, 2)
  tab.click(button)
  expect message(tab) == "You took over 1 move from your own result."
  expect envelope(tab) == "Your best: 5 moves"
  play(tab, "Cut 3, Riffle 2")
  expect envelope(tab) == "Your best: 3 moves"
  expect scoreboard_lines(tab) == ["Cy: 4 moves 0 hints", "*You: 5 moves 0 hints"]
}

test "the button goes when the replay ends, and the par solution never has it" {
  set_time_limit(120s)
  tab = open_page(idle_address)
  watch(tab, cy(), 4)
  expect tab.is_enabled(button)
  wait(10s)
  expect not tab.is_visible(button) and envelope(tab) == "Not started"
  tab.click("Go to your game")
  play(tab, par_moves)
  tab.click("Watch the par solution")
  wait_for_move(tab, 2)
  expect tab.is_visible("Pause") and not tab.is_visible(button)
}

test "a line is taken over on a phone by the keyboard alone, and its name stays plain text" {
  set_time_limit(240s)
  tab = open_page(idle_address)
  tab.resize(390, 800, pixel_ratio: 4.0)
  open_result(tab, result_for_jo(`"><img src=x>`))
  expect lines(tab) == [`"><img src=x>: 7 moves 0 hints`] and tab.count(css("img")) == 0
  for key in ["tab", "tab", "enter"] { tab.press(key) }
  tab.press_in(dialog_button("Watch"), "enter")
  wait_for_move(tab, 5)
  tab.press("tab")
  expect tab.is_focused(button) and not tab.overflows_horizontally(css("html"))
  tab.press("enter")
  expect message(tab) == `You took over 4 moves from "><img src=x>’s result.`
  expect tab.count(css("img")) == 0 and figures(tab) == "Pieces 7 Moves 4 Par 8"
  expect row(tab, letter: jos_letter) == "4-5-6 8-9 3' | 1' 10-11-12 7' 2'"
  tab.press("h")
  expect message(tab).starts_with("Hint: ")
}

fn storage(tab: BrowserTab) -> List<Text?> {
  ["riffle.journal", "riffle.scores"].map(key => tab.stored(:local, key))
}

// Riffle 4 tapes 2-3-4 and 6-7, and Cy's first move only 5-6.
test "tape is only given up after a yes, and the replay waits for the answer" {
  set_time_limit(120s)
  tab = open_page()
  play(tab, "Riffle 4")
  tab.click("Hint")
  watch(tab, cy(), 2)
  if each(false, true) { tab.click("Pause") }
  before = storage(tab)
  tab.click(button)
  wait(30s)
  expect question(tab) == "Give up your game?" and storage(tab) == before
  tab.press("escape")
  wait(30s)
  expect storage(tab) == before and message(tab).starts_with("Cy’s move 2 of 4")
  expect tab.is_focused(button) and tab.is_visible("Go on")
  tab.press("enter")
  answer(tab, "Take over")
  expect message(tab) == "You took over 1 move from Cy’s result."
  tab.reload()
  expect figures(tab) == "Pieces 7 Moves 1 Par 3"
  play(tab, "Riffle 4, Riffle 3, Cut 1")
  expect report_at(send(tab, "Al")) == result_by("Al", four_moves, is_first_try: false)
}

test "it asks about tape that another tab saved, even while this one slept" {
  set_time_limit(120s)
  elsewhere = open_page(browser: "other")
  play(elsewhere, "Riffle 4")
  tab = open_page(idle_address)
  watch(tab, cy(), 2)
  journal = elsewhere.stored(:local, "riffle.journal")
  tab.store(:local, "riffle.journal", journal, is_heard: each(true, false))
  tab.click(button)
  expect question(tab) == "Give up your game?" and tab.stored(:local, "riffle.journal") == journal
}

test "a move that's in the air in another tab doesn't peel the tape that was taken over" {
  set_time_limit(120s)
  (behind, tab) = (open_page(), open_page(idle_address))
  watch(tab, cy(), 3)
  behind.click("Reverse left")
  tab.click(button)
  wait(5s)
  tab.reload()
  expect figures(tab) == "Pieces 4 Moves 2 Par 3"
  expect figures(behind) == figures(tab) and message(behind) == play_words.overtaken
}

test "a yes gives the row that was pressed for, as a retry, though another tab threw it all away" {
  set_time_limit(120s)
  letter = signed_by("Sam")
  tab = open_page(link_to(letter))
  play(tab, "Riffle 4")
  watch(tab, Report { ..cy(), letter }, 2)
  elsewhere = open_page("/#mailbag")
  tab.click(button)
  throw_away(elsewhere, "Sam")
  answer(tab, "Take over")
  expect figures(tab) == "Pieces 7 Moves 1 Par 3"
  play(tab, "Riffle 4, Riffle 3, Cut 1")
  expect report_at(send(tab, "Al"))
    == Report { ..result_by("Al", four_moves, is_first_try: false), letter }
}

test "going Back from the question is a no" {
  set_time_limit(120s)
  tab = open_page()
  play(tab, "Riffle 4")
  watch(tab, cy(), 2)
  tab.click(button)
  tab.back()
  expect question(tab) == "" and figures(tab) == "Pieces 5 Moves 1 Par 3"
}

test "taking over changes no line, no best finish and no other letter's game" {
  set_time_limit(120s)
  other_letter = link_to(built_in_letters[1])
  tab = open_page(other_letter)
  play(tab, "Riffle 4")
  other_figures = figures(tab)
  tab.visit("/")
  play(tab, four_moves)
  open_result(tab, dee())
  watch(tab, bo(), 5)
  before = lines(tab)
  tab.click(button)
  expect figures(tab) == "Pieces 4 Moves 4 Par 3" and envelope(tab) == "Your best: 4 moves"
  tab.back()
  tab.reload()
  expect lines(tab) == before and before[0] == "*You: 4 moves 0 hints"
  tab.visit(other_letter)
  expect figures(tab) == other_figures and message(tab) == "Everything is where you left it."
}

test "your own first try, taken over and finished by the same moves, is a retry" {
  set_time_limit(120s)
  tab = open_page()
  play(tab, par_moves)
  open_result(tab, cy())
  tab.click("Watch: Your result")
  wait_for_move(tab, 3)
  tab.click(button)
  play(tab, "Riffle 2")
  tab.reload()
  expect report_at(send(tab, "Al")) == result_by("Al", par_moves, is_first_try: false)
}

test "the button is beside Pause on a small phone, and the longest name fits the message" {
  set_time_limit(120s)
  tab = open_page(idle_address)
  tab.resize(320, 640)
  watch(tab, result_by("WWWWWWWWWWWWWWWWWWWWWWWWWWWWWW", four_moves), 2)
  for label in ["Pause", "Go on"] {
    (pause, box) = (tab.bounding_box(label), tab.bounding_box(button))
    expect box.y == pause.y and box.y + box.height <= 640.0 and box.x + box.width <= 320.0
    tab.click(label)
  }

  tab.click(button)
  expect not tab.overflows_horizontally(css("html")) and tab.bounding_box(css("h1")).y >= 0.0
}

test "the most hints that a link can carry are sent on, and one more says that it can't be" {
  set_time_limit(120s)
  most = 4_294_967_295
  tab = open_page(idle_address)
  watch(tab, result_by("Ann", par_moves, hint_count: most), 3)
  tab.click(button)
  takes_hint = each(false, true)
  if takes_hint { tab.click("Hint") }
  play(tab, "Riffle 2")
  if takes_hint {
    expect verdict(tab)
      == ["Right on par!", "Mended in 3 moves, with 4,294,967,296 hints. Par is 3."]
    tab.click("Send your result")
    expect tab.is_visible("That’s more hints than a link can carry, so this result can’t be sent.")
    tab.click("Done")
  } else {
    expect report_at(send(tab, "Al"))
      == result_by("Al", par_moves, hint_count: most, is_first_try: false)
  }
}

test "taking over puts the letter first in the mailbag" {
  set_time_limit(120s)
  first = open_page(idle_address)
  watch(first, result_for_jo("Ann"), 3)
  first.click("Pause")
  second = open_page(maxs_link)
  second.click("Mailbag")
  expect friends_letters(second) == ["A letter from Max", "A letter from Jo"]
  first.click(button)
  expect figures(first) == "Pieces 10 Moves 2 Par 8"
  expect friends_letters(second) == ["A letter from Jo", "A letter from Max"]
  expect friends_standings(second)[0] == "Under way, in 10 pieces"
}
