import test_tabs { BrowserTab, css }
import /site/src/cases { jos_code, jos_link, maxs_link, par_moves }
import /site/src/steps {
  answer, figures, follow_hints, friends_letters, friends_standings, letter_from, open_page, play,
  standings, throw_away,
}

with test_tabs

fn built_in(tab: BrowserTab, part: Str) -> List<Text> {
  tab.texts(css("ul[aria-label='The mailbag'] {part}"))
}

test "the mailbag shows how far each letter has come" {
  set_time_limit(120s)
  tab = open_page()
  play(tab, par_moves)
  tab.click("Next letter")
  expect tab.texts(css("h1")) == ["A letter from Theo"]
  play(tab, "Riffle 4")
  tab.click("Mailbag")
  expect standings(tab)[..3] == ["Your best: 3 moves", "Under way, in 5 pieces", "Not started"]
  expect built_in(tab, "small")[..2] == ["Gentle, 8 strips, par 3", "Gentle, 8 strips, par 4"]
  expect friends_letters(tab) == []
}

test "a friend's letter can be answered, and is kept until it's thrown away" {
  set_time_limit(120s)
  tab = open_page(letter_from("Sam"))
  follow_hints(tab)
  tab.click("Write back")
  expect tab.is_focused("Your note")
  tab.click("Mailbag")
  tab.click("Throw away: A letter from Sam")
  answer(tab, "Cancel")
  expect friends_letters(tab) == ["A letter from Sam"]
  throw_away(tab, "Sam")
  tab.reload()
  expect friends_letters(tab) == []
}

fn open_from_friend(tab: BrowserTab, number: Int) { tab.visit(letter_from("{number}")) }

fn counting_down(from: Int, to: Int) -> List<Text> {
  List.filled_by(from - to + 1, i => "A letter from {from - i}")
}

test "older letters are shown 12 at a time, each with its game and its best finish" {
  set_time_limit(120s)
  tab = open_page("/#mailbag")
  open_from_friend(tab, 1)
  play(tab, "Riffle 4")
  open_from_friend(tab, 2)
  play(tab, par_moves)
  for number in 3..=25 { open_from_friend(tab, number) }
  tab.reload()
  tab.click("Mailbag")
  expect built_in(tab, "strong").size == 6 and friends_letters(tab) == counting_down(25, 14)

  tab.click("Show older")
  expect friends_letters(tab) == counting_down(25, 2)
  expect friends_standings(tab).last() == "Your best: 3 moves"
  expect tab.is_focused(css("a", showing: "A letter from 13"))
  tab.click("Show older")
  expect friends_letters(tab) == counting_down(25, 1) and not tab.is_visible("Show older")
  expect friends_standings(tab).last() == "Under way, in 5 pieces"

  tab.click(css("[aria-label='From your friends'] li:last-child a"))
  expect figures(tab) == "Pieces 5 Moves 1 Par 3"
  tab.click("Mailbag")
  expect friends_letters(tab) == counting_down(1, 1) + counting_down(25, 15)
}

test "Show older is there only while there are more than are shown" {
  set_time_limit(120s)
  tab = open_page("/#mailbag")
  for number in 1..=12 { open_from_friend(tab, number) }
  tab.click("Mailbag")
  expect friends_letters(tab) == counting_down(12, 1) and not tab.is_visible("Show older")

  open_from_friend(tab, 13)
  tab.click("Mailbag")
  expect friends_letters(tab) == counting_down(13, 2) and tab.is_visible("Show older")

  throw_away(tab, "13")
  expect friends_letters(tab) == counting_down(12, 1) and not tab.is_visible("Show older")
}

test "a hint puts its letter first, but a look at its scoreboard doesn't" {
  set_time_limit(120s)
  (first, second) = (open_page(jos_link), open_page(maxs_link))
  second.click("Mailbag")
  expect friends_letters(second) == ["A letter from Max", "A letter from Jo"]
  second.visit("/#scoreboard={jos_code}")
  second.click("Mailbag")
  expect friends_letters(second) == ["A letter from Max", "A letter from Jo"]
  first.click("Hint")
  expect friends_letters(second) == ["A letter from Jo", "A letter from Max"]
  expect friends_standings(second) == ["Not started", "Not started"]
}
