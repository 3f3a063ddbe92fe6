import test_tabs
import /site/src/cases { five_moves, four_moves, other_par_moves, par_moves, result_by }
import /site/src/steps { alerts, answer, open_page, play, report_at, send, shown_link, start_over }

with test_tabs

test "a result needs a name, which is trimmed and remembered, and its link is copied whole" {
  set_time_limit(120s)
  tab = open_page()
  expect not tab.is_visible("Send your result")
  tab.click("Hint")
  play(tab, four_moves)
  tab.click("Send your result")
  expect tab.is_focused("Your name") and alerts(tab) == []
  tab.paste("Your name", " \u{200b}")
  tab.click("Make the link")
  expect alerts(tab) == ["Add your name first."] and tab.is_focused("Your name")
  tab.type("Your name", "a".repeat(31))
  tab.press("enter")
  expect alerts(tab) == ["Use a name of 30 characters or fewer."]
  expect not tab.is_visible("Copy the link")

  tab.type("Your name", " Ann ")
  tab.press("enter")
  tab.click("Copy the link")
  expect tab.is_visible("Copied. Now paste it to your friend.")
  link = tab.copied() else panic("nothing was copied")
  expect link.starts_with("http") and link == shown_link(tab)
  expect report_at(link) == result_by("Ann", four_moves, hint_count: 1)

  tab.reload()
  tab.click("Send your result")
  expect tab.value("Your name") == "Ann"
  tab.press("enter")
  expect shown_link(tab) == link
}

test "a finish after Try again is sent as a retry, even by the same moves and after a reload" {
  set_time_limit(120s)
  tab = open_page()
  play(tab, each(five_moves, par_moves))
  tab.click("Try again")
  play(tab, par_moves)
  expect report_at(send(tab, "Ann")) == result_by("Ann", par_moves, is_first_try: false)
  tab.reload()
  expect report_at(send(tab, "Ann")) == result_by("Ann", par_moves, is_first_try: false)
}

test "Start over ends a first try, in this tab or another" {
  set_time_limit(120s)
  tab = open_page()
  other = if each(true, false) { open_page() } else { tab }
  play(other, "Riffle 4")
  start_over(other)
  play(tab, par_moves)
  expect report_at(send(tab, "Ann")) == result_by("Ann", par_moves, is_first_try: false)
}

test "Undo, Numbers and a Start over that's refused don't end a first try" {
  set_time_limit(120s)
  tab = open_page()
  play(tab, "Reverse left 1")
  tab.click("Start over")
  answer(tab, "Cancel")
  for label in ["Undo", "Numbers"] { tab.click(label) }
  play(tab, par_moves)
  expect report_at(send(tab, "Ann")) == result_by("Ann", par_moves)
}

test "of two tabs that finish, the second is a retry, and a tab that takes up a finish sends that" {
  set_time_limit(120s)
  first = open_page()
  behind = open_page()
  play(first, "Cut 3, Riffle 4")
  second = open_page()
  play(first, "Riffle 2")
  play(behind, "Cut 1")
  play(second, "Riffle 2")
  expect report_at(send(first, "Ann")) == result_by("Ann", other_par_moves)
  expect report_at(send(behind, "Ann")) == result_by("Ann", other_par_moves)
  expect report_at(send(second, "Ann")) == result_by("Ann", other_par_moves, is_first_try: false)
}
