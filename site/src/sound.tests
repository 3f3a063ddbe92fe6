import test_tabs
import ./cases { par_moves }
import ./steps { figures, open_page, play }

test "a game can be played with the sound on, and the choice is kept" with test_tabs {
  set_time_limit(120s)
  tab = open_page()
  expect tab.attribute("Sound", "aria-pressed") == "false"
  tab.click("Sound")
  play(tab, par_moves)
  expect figures(tab) == "Pieces 1 Moves 3 Par 3"
  tab.reload()
  expect tab.attribute("Sound", "aria-pressed") == "true"
}
