import test_tabs { css }
import ./letters/mailbag { mailbag }
import ./steps { open_page, play, score }

with test_tabs

test "a link opens its own letter, shredded, without giving the note away" {
  tab = open_page("/{places.address_of(mailbag[2])}")
  expect tab.texts(css("h1")) == ["A letter from the lighthouse keeper"]
  expect score(tab) == "Pieces 12 Moves 0 Par 5"
  expect not tab.screen().contains("Tuesday")
}

test "a link that was cut short says so, and offers a way on" {
  address = "/{places.address_of(mailbag[2])}"
  tab = open_page(address.first_bytes(address.size - 8))
  expect tab.texts(css("h1")) == ["This letter was damaged in the post"]
  tab.click("Mend another letter")
  expect score(tab) == "Pieces 8 Moves 0 Par 3"
}

test "going to another letter leaves this one's game behind" {
  tab = open_page("/{places.address_of(mailbag[2])}")
  play(tab, "Cut", 6)
  tab.click("Riffle the Shredded Letter")
  expect score(tab) == "Pieces 8 Moves 0 Par 3"
}
