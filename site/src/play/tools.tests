import test_tabs { css, wait }
import /site/src/steps { answer, figures, gap, message, open_page, play, question, start_over }

with test_tabs

test "a move that taped nothing can be undone, and one that taped something can't" {
  tab = open_page()
  expect tab.is_disabled("Undo")
  play(tab, "Cut 1")
  expect tab.is_disabled("Undo")
  play(tab, "Reverse left 2")
  tab.click("Scissors right")
  tab.click("Undo")
  expect figures(tab) == "Pieces 7 Moves 1 Par 3" and gap(tab) == 2
  expect tab.is_disabled("Undo")
}

test "a hint moves the scissors and marks a card, until a move is played" {
  tab = open_page()
  play(tab, "Riffle 4")
  tab.click("Hint")
  expect message(tab) == "Hint: try “Cut” after piece 3." and gap(tab) == 3
  expect tab.texts(css(".hinted strong")) == ["Cut"]
  play(tab, "Cut 3")
  expect tab.count(css(".hinted")) == 0
}

test "starting over asks first" {
  tab = open_page()
  play(tab, "Cut 1")
  tab.click("Start over")
  answer(tab, "Cancel")
  expect figures(tab) == "Pieces 7 Moves 1 Par 3"
  start_over(tab)
  expect figures(tab) == "Pieces 8 Moves 0 Par 3" and gap(tab) == 4
}

test "starting over drops a move that's still in the air" {
  tab = open_page()
  play(tab, "Cut 1")
  tab.click("Cut")
  start_over(tab)
  wait(4s)
  expect figures(tab) == "Pieces 8 Moves 0 Par 3"
}

test "going back while the page asks about starting over leaves the game as it was" {
  tab = open_page("/#write")
  tab.click("Riffle the Shredded Letter")
  play(tab, "Cut 1")
  tab.click("Start over")
  expect question(tab) == "Start over?"
  tab.back()
  expect question(tab) == ""
  tab.forward()
  expect figures(tab) == "Pieces 7 Moves 1 Par 3"
}

test "undo does nothing while a move is in the air" {
  tab = open_page()
  play(tab, "Reverse left 1")
  tab.click("Reverse left")
  tab.click("Undo")
  expect figures(tab) == "Pieces 8 Moves 1 Par 3"
  wait(3s)
  expect figures(tab) == "Pieces 8 Moves 2 Par 3"
}
