import test_tabs { css }
import ./cases { four_moves, jos_link, par_moves, result_by }
import ./letters/built_in { built_in_letters }
import ./steps {
  board, figures, friends_letters, letter_from, lines, link_to, link_to_result, open_page, play,
}

with test_tabs

test "a link opens its own letter, shredded, without giving the note away" {
  tab = open_page(link_to(built_in_letters[2]))
  expect tab.texts(css("h1")) == ["A letter from the lighthouse keeper"]
  expect figures(tab) == "Pieces 12 Moves 0 Par 5"
  expect not tab.screen().contains("Tuesday")
}

// The page runs as JavaScript, and the other tests of sent links run as native code.
test "a link that has been sent deals the same row in the browser" {
  tab = open_page("/#letter=_____1ROhE6LPUX038OA")
  tab.click("Numbers")
  expect tab.attribute(board(), "aria-valuetext")
    == "After piece 6 of 12. Left: 4, 6, 9, 1, 3 upside down, 10 upside down. "
      + "Right: 8 upside down, 5, 2, 12, 7, 11 upside down."
}

test "a link that was sent with only a zero-width space still opens, and stays in the mailbag" {
  tab = open_page("/#letter=ohFk-hF2tQXMqmFn8pI")
  expect figures(tab) == "Pieces 8 Moves 0 Par 3"
  tab.click("Mailbag")
  expect tab.texts(css("[aria-label='From your friends'] small")) == ["Gentle, 8 strips, par 3"]
}

test "an address that the page doesn't know is taken for a damaged link" {
  expect open_page("/#lett").texts(css("h1")) == ["This letter was damaged in the post"]
}

test "a link that was cut short says so, and offers a way on" {
  address = link_to(built_in_letters[2])
  tab = open_page(address.first_bytes(address.size - 8))
  expect tab.texts(css("h1")) == ["This letter was damaged in the post"]
  tab.click("Mend another letter")
  expect figures(tab) == "Pieces 8 Moves 0 Par 3"
}

test "going to another letter leaves this one's game behind" {
  tab = open_page(link_to(built_in_letters[2]))
  play(tab, "Cut 6")
  tab.click("Riffle the Shredded Letter")
  expect figures(tab) == "Pieces 8 Moves 0 Par 3"
}

test "every screen fits a small phone, even with the longest name" {
  set_time_limit(120s)
  tab = open_page(letter_from("W".repeat(30)))
  tab.resize(320, 640)
  expect not tab.overflows_horizontally(css("html"))
  play(tab, par_moves)
  for next in ["Mailbag", "Write a letter", "How to play"] {
    expect not tab.overflows_horizontally(css("html"))
    tab.click(next)
  }

  expect not tab.overflows_horizontally(css("dialog"))
}

test "random presses never break the page" {
  set_time_limit(120s)
  open_page(each("/", "/#write")).run_random_steps(60)
}

test "a link that was copied with the end of its sentence is the same letter, with the same game" {
  set_time_limit(120s)
  tab = open_page("{jos_link}.")
  play(tab, "Reverse right 3")
  for ending in [").", ""] {
    tab.visit("{jos_link}{ending}")
    expect figures(tab).starts_with("Pieces 12 Moves 1 ")
    tab.click("Mailbag")
    expect friends_letters(tab) == ["A letter from Jo"]
  }

  tab.visit("{link_to_result(result_by("Cy", four_moves))}!")
  expect lines(tab) == ["Cy: 4 moves 0 hints"]
}

test "a link with anything else at its end is still damaged" {
  address = each("{jos_link}x", "{jos_link}.x", "{jos_link.first_bytes(jos_link.size - 1)}.")
  expect open_page(address).texts(css("h1")) == ["This letter was damaged in the post"]
}
