import test_tabs { css, wait }
import /site/src/steps { board, figures, gap, message, open_page, play }

with test_tabs

test "the letter can be mended with the keyboard alone" {
  tab = open_page()
  for keys in ["1", "left 2", "left 1"] {
    for key in keys.words() { tab.press(key) }
    wait(3s)
  }

  expect figures(tab) == "Pieces 1 Moves 3 Par 3"
  for key in ["u", "h", "2"] { tab.press(key) }
  expect message(tab) == "The letter is whole again."
}

test "a held key slides the scissors, but plays one move" {
  tab = open_page()
  tab.key_down("right")
  tab.key_repeat("right")
  tab.key_up("right")
  expect gap(tab) == 6
  tab.key_down("3")
  wait(3s)
  tab.key_repeat("3")
  wait(3s)
  expect figures(tab).contains("Moves 1 ")
}

test "the undo key explains why it won't peel off tape" {
  tab = open_page()
  play(tab, "Riffle 4")
  tab.press("u")
  expect message(tab).starts_with("Tape is for good") and figures(tab) == "Pieces 5 Moves 1 Par 3"
}

test "the hint key gives a hint, but not for a row that a move in the air is about to replace" {
  tab = open_page()
  tab.press("1")
  tab.press("h")
  expect tab.count(css(".hinted")) == 0
  wait(3s)
  tab.press("h")
  expect message(tab) == "Hint: try “Cut” after piece 3." and tab.count(css(".hinted")) == 1
}

test "keys don't reach the game through the help" {
  tab = open_page()
  tab.click("How to play")
  tab.press("1")
  wait(3s)
  tab.click("Got it")
  expect figures(tab) == "Pieces 8 Moves 0 Par 3" and tab.count(css("dialog")) == 0
}

test "with numbers on, the row is spelled out for a screen reader" {
  tab = open_page()
  expect tab.attribute(board(), "aria-valuetext") == "After piece 4 of 8"
  tab.press("n")
  play(tab, "Riffle 4")
  play(tab, "Reverse left 1")
  tab.reload()
  expect tab.attribute(board(), "aria-valuetext")
    == "After piece 2 of 5. Left: 7 to 6 upside down, 2 to 4. Right: 8, 1, 5."
}

test "keys still work when the card that has the focus can't be played" {
  tab = open_page()
  play(tab, "Riffle 4")
  for _ in 0..3 { tab.press("left") }
  tab.press("1")
  wait(3s)
  tab.press("right")
  expect gap(tab) == 2 and tab.is_focused("Riffle") and figures(tab) == "Pieces 5 Moves 1 Par 3"
}
