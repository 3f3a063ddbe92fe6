// What becomes of the changes that are made while storage is full.
import test_tabs { BrowserTab, css }
import /site/src/results/cases { jos_link, result_by, way_t }
import /site/src/steps { friends_letters, is_warning, open_page, play_way, report_at, send }

with test_tabs

test "once there's room, the next move saves the whole game, though another tab has saved" {
  set_time_limit(120s)
  tab = open_page()
  tab.set_storage_full(true)
  play_way(tab, "Reverse left 1")
  tab.click("Dismiss")
  tab.set_storage_full(false)
  _ = open_page(jos_link)
  play_way(tab, "Reverse left 1, Riffle 4, Cut 3, Riffle 2")
  expect not is_warning(tab)
  tab.reload()
  expect tab.texts(css(".verdict p")) == ["Mended in 5 moves. Par is 3."]
  expect report_at(send(tab, "Dee")) == result_by("Dee", way_t)
  tab.click("Mailbag")
  expect friends_letters(tab) == ["A letter from Jo"]
}

test "each finish that can't be saved brings the warning back, and other moves don't" {
  set_time_limit(120s)
  tab = open_page()
  tab.set_storage_full(true)
  play_way(tab, "Reverse left 1")
  tab.click("Dismiss")
  for _ in 0..2 {
    play_way(tab, "Reverse left 1, Reverse left 1, Reverse left 1, Riffle 4, Cut 3")
    expect not is_warning(tab)
    play_way(tab, "Riffle 2")
    expect is_warning(tab)
    tab.click("Dismiss")
    tab.click("Try again")
    play_way(tab, "Reverse left 1")
  }
}
