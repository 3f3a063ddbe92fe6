import test_tabs { BrowserTab, css }
import /site/src/steps { follow_hints, open_page, par_moves, play, play_all }

with test_tabs

fn listed(tab: BrowserTab, list: Str, part: Str) -> List<Text> {
  tab.texts(css("ul[aria-label='{list}'] {part}"))
}

test "the mailbag shows how far each letter has come" {
  set_time_limit(120s)
  tab = open_page()
  play_all(tab, par_moves)
  tab.click("Next letter")
  expect tab.texts(css("h1")) == ["A letter from Theo"]
  play(tab, "Riffle", 4)
  tab.click("Mailbag")
  expect listed(tab, "The mailbag", ".standing")[..3]
    == ["Your best: 3 moves", "Under way, in 5 pieces", "Not started"]
  expect listed(tab, "The mailbag", "small")[..2]
    == ["Gentle, 8 strips, par 3", "Gentle, 8 strips, par 4"]
  expect listed(tab, "From your friends", "strong") == []
}

test "a friend's letter can be answered, and is kept until it's thrown away" {
  set_time_limit(120s)
  tab = open_page("/{places.address_of(Letter { ..mailbag[0], sender: "Sam" })}")
  follow_hints(tab)
  tab.click("Write back")
  expect tab.is_focused("Your note")
  tab.click("Mailbag")
  tab.click("Throw away: A letter from Sam")
  tab.click("Cancel")
  expect listed(tab, "From your friends", "strong") == ["A letter from Sam"]
  tab.click("Throw away: A letter from Sam")
  tab.click("Throw away")
  tab.reload()
  expect listed(tab, "From your friends", "strong") == []
}
