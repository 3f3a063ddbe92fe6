import test_tabs { wait }
import /site/src/cases { par_moves }
import /site/src/steps { board, figures, gap, message, open_page, play }

with test_tabs

test "each move is counted, and says what it taped" {
  tab = open_page()
  expect figures(tab) == "Pieces 8 Moves 0 Par 3"

  // This gives 2 4 1 7 3 8 5-6.
  play(tab, "Cut 1")
  expect message(tab) == "Taped 1 seam! 7 pieces are left."
  play(tab, "Reverse left 2")
  expect message(tab) == "No neighbors met that time."
  expect figures(tab) == "Pieces 7 Moves 2 Par 3"
}

test "the par solution mends the letter" {
  tab = open_page()
  play(tab, par_moves)
  expect message(tab) == "The letter is whole again."
  expect figures(tab) == "Pieces 1 Moves 3 Par 3"
}

test "the scissors stop at the ends of the row, where a riffle may have nothing to move" {
  tab = open_page()
  for _ in 0..5 { tab.click("Scissors right") }
  expect gap(tab) == 7 and tab.is_enabled("Riffle")
  for _ in 0..8 { tab.click("Scissors left") }
  expect gap(tab) == 1 and tab.is_disabled("Riffle") and tab.is_enabled("Cut")
}

test "the scissors follow a drag, and stay put once it's over" {
  tab = open_page()
  width = tab.bounding_box(board()).width
  tab.point_at(board(), width * 0.26, 200.0)
  expect gap(tab) == 4
  tab.pointer_down()
  expect gap(tab) == 2
  tab.point_at(board(), width * 0.74, 200.0)
  tab.pointer_up()
  tab.point_at(board(), width * 0.1, 200.0)
  expect gap(tab) == 6
}

test "an interrupted touch lets go of the scissors" {
  tab = open_page()
  width = tab.bounding_box(board()).width
  tab.finger_down(board(), width * 0.26, 200.0)
  tab.cancel_touch()
  tab.point_at(board(), width * 0.74, 200.0)
  expect gap(tab) == 2
}

test "while pieces are in the air, other presses do nothing" {
  tab = open_page()
  tab.double_click("Riffle")
  tab.click("Scissors left")
  tab.click("Cut")
  expect figures(tab) == "Pieces 8 Moves 0 Par 3"
  wait(4s)
  expect figures(tab) == "Pieces 5 Moves 1 Par 3" and gap(tab) == 4
}

test "for someone who prefers less motion, a move lands at once" {
  tab = open_page()
  tab.set_reduced_motion(true)
  tab.click("Riffle")
  expect figures(tab) == "Pieces 5 Moves 1 Par 3"
}
