// This text was recorded from a page that people have used. If a test here fails, then so will
// saves that are in their browsers: mend the code, and not the text.
import test_tabs { css }
import /site/src/cases {
  four_moves, jos_code, jos_link, maxs_code, maxs_link, par_moves, result_by, two_spins_then_par,
}
import /site/src/steps {
  friends_letters, friends_standings, idle_address, names, open_page, open_result, play, scoreboard,
  storage_of,
}

with test_tabs

const beas_code = "AAAABELpebtM8g-ZSzNmphX7nhIeSeXsZm3nAp8wWtPUYcnBbXTevYevHeV6MlfK2IM7HW0NsMfVvj6G72ZrboV_9D0VP3rQU-WoDva24XCAbo_LICSob1BlJUyKClJXJw0_xWMAj_WKO-UEH-jP8jZc"
const cys_code = "AAAABAXrcZA5nHu5CFYPswjwykEsTfbdLmOiCM84W5aBZMjdPz3Z9ZfhDehhYEeC288gAmENpIjH_HGl4nE7YpAl9B4UNjaTRvTkFb-j4iXUY4aHaDy0dJKN2RjCCURcq63A1CdMytiBO-sACOhvA5UrMJofpI4FwL8RzQoIu4M"
const dees_code = "AAAABAXqcZA5nHu5CFYPswjwykEsTfbdLmOiCM84W5aBZMjdPz3Z9ZfhDehhYEeC288gAmENpIjH_HGl4nE7YpAl9B4UNjaTRvTkFb-j4iXUY4aHaDy0dJKN2RjCCURcq63A1CdMytiBO-sACOhvA5UrMJofpIkZoKkb2tukCRSyOg"

const beas_moves =
  `[{"shuffle":"riffle","gap":4},{"shuffle":"cut","gap":3},{"shuffle":"riffle","gap":2}]`

const journal: Text = `{"entries":[{"code":"`
  + beas_code
  + `","moves":`
  + beas_moves
  + `,"fewest_moves":3},`
  + `{"code":"`
  + jos_code
  + `","moves":[{"shuffle":"reverse_right","gap":3}],"hint_count":1}]}`

const scores: Text = `{"cards":{"`
  + beas_code
  + `":{"scores":[{"player":"you","finish":{"moves":`
  + beas_moves
  + `,"hint_count":0,"is_first_try":true}}],"is_revealed":true}}}`

const recorded: List<(Text, Text)> = [
  ("riffle.journal", journal),
  ("riffle.scores", scores),
  ("riffle.receipt.{maxs_code}", "1"),
  ("riffle.receipt.{jos_code}", "2"),
  ("riffle.receipt.{beas_code}", "3"),
  ("riffle.receipt.{beas_code}.result.{cys_code}", "4"),
  ("riffle.receipt.{beas_code}.finish", "5"),
  ("riffle.receipt.{beas_code}.result.{dees_code}", "6"),
]

test "letters, games and results are stored under the same keys, as the same text" {
  set_time_limit(120s)
  tab = open_page(maxs_link)
  tab.visit(jos_link)
  tab.click("Hint")
  play(tab, "Reverse right 3")
  open_result(tab, result_by("Cy", four_moves))
  tab.click("Go to your game")
  play(tab, par_moves)
  open_result(tab, result_by("Dee", two_spins_then_par))
  expect storage_of(tab) == Map.of(recorded, it => (copy it.0, some(copy it.1)))
}

test "that text gives the same scoreboard, mailbag and finish" {
  set_time_limit(120s)
  tab = open_page(idle_address)
  for (key, text) in recorded { tab.store(:local, key, text, is_heard: false) }
  tab.reload()
  tab.visit(scoreboard)
  expect names(tab) == "*You Cy Dee"
  tab.click("Mailbag")
  expect friends_letters(tab) == ["A letter from Jo", "A letter from Max"]
  expect friends_standings(tab) == ["Under way, in 12 pieces", "Not started"]
  tab.click("Riffle the Shredded Letter")
  tab.click("Send your result")
  expect tab.texts(css("dialog hgroup p")) == ["3 moves and 0 hints, on a first try."]
}
