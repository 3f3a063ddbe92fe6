// What becomes of the changes that are made while storage is full.
import test_tabs { BrowserTab, css }
import /site/src/cases {
  aunt_beas_letter, five_moves, four_moves, jos_link, par_moves, result_by, two_spins_then_par,
}
import /site/src/letters/built_in { built_in_letters }
import /site/src/letters/letter { Letter }
import /site/src/places
import /site/src/steps {
  answer, figures, friends_letters, idle_address, is_warning, letter_from, lines, link_to,
  link_to_result, message, names, open_page, open_result, play, question, remove, report_at,
  scoreboard, send, standings, start_over, storage_of, throw_away, verdict, watch,
}

with test_tabs

test "the game goes on when storage is damaged or full" {
  tab = open_page()
  tab.store(:local, "riffle.journal", "\{nonsense")
  tab.reload()
  tab.set_storage_full(true)
  play(tab, "Riffle 4")
  expect figures(tab) == "Pieces 5 Moves 1 Par 3"
}

test "a letter can be started over, and tried again, while storage is full" {
  set_time_limit(120s)
  tab = open_page()
  play(tab, "Cut 1")
  tab.set_storage_full(true)
  start_over(tab)
  play(tab, par_moves)
  expect figures(tab) == "Pieces 1 Moves 3 Par 3"
  tab.click("Try again")
  expect figures(tab) == "Pieces 8 Moves 0 Par 3"
}

test "a finish while storage is full warns once, and costs this tab none of its unsaved games" {
  set_time_limit(120s)
  tab = open_page(link_to(built_in_letters[1]))
  tab.set_storage_full(true)
  play(tab, "Riffle 4")
  tab.click("Riffle the Shredded Letter")
  play(tab, par_moves)
  expect is_warning(tab)
  tab.click("Mailbag")
  expect standings(tab)[..2] == ["Your best: 3 moves", "Under way, in 5 pieces"]
}

test "when storage is full, the page warns and drops no letter to make room" {
  set_time_limit(120s)
  tab = open_page("/#write")
  for i in 1..=13 {
    tab.visit(link_to(Letter { ..aunt_beas_letter, note: "{i}" }))
  }

  kept = storage_of(tab)
  expect not is_warning(tab)
  tab.set_storage_full(true)
  tab.click("Riffle the Shredded Letter")
  play(tab, "Riffle 4")
  expect is_warning(tab)
  expect storage_of(tab) == kept
  tab.click("Mailbag")
  tab.click("Show older")
  expect friends_letters(tab).size == 13
}

test "when storage is full, a result is shown with a warning, and none is dropped to make room" {
  set_time_limit(120s)
  tab = open_page(idle_address)
  open_result(tab, result_by("Cy", four_moves))
  expect not is_warning(tab)
  tab.set_storage_full(true)
  open_result(tab, result_by("Bo", five_moves))
  expect names(tab) == "Cy Bo" and is_warning(tab)
  tab.reload()
  expect names(tab) == "Cy"
}

test "a line can be taken over while storage is full, with the usual warning" {
  set_time_limit(120s)
  tab = open_page()
  play(tab, "Riffle 4")
  watch(tab, result_by("Cy", four_moves), 2)
  tab.set_storage_full(true)
  tab.click("Take over from here")
  answer(tab, "Take over")
  expect figures(tab) == "Pieces 7 Moves 1 Par 3" and is_warning(tab)
}

test "once there's room, the next move saves the whole game, though another tab has saved" {
  set_time_limit(120s)
  tab = open_page()
  tab.set_storage_full(true)
  play(tab, "Reverse left 1")
  tab.click("Dismiss")
  tab.set_storage_full(false)
  _ = open_page(jos_link)
  play(tab, "Reverse left 1, Riffle 4, Cut 3, Riffle 2")
  expect not is_warning(tab)
  tab.reload()
  expect verdict(tab) == ["2 over par", "Mended in 5 moves. Par is 3."]
  expect report_at(send(tab, "Dee")) == result_by("Dee", two_spins_then_par)
  tab.click("Mailbag")
  expect friends_letters(tab) == ["A letter from Jo"]
}

test "each finish that can't be saved brings the warning back, and other moves don't" {
  set_time_limit(120s)
  tab = open_page()
  tab.set_storage_full(true)
  play(tab, "Reverse left 1")
  tab.click("Dismiss")
  for _ in 0..2 {
    play(tab, "Reverse left 1, Reverse left 1, Reverse left 1, Riffle 4, Cut 3")
    expect not is_warning(tab)
    play(tab, "Riffle 2")
    expect is_warning(tab)
    tab.click("Dismiss")
    tab.click("Try again")
    play(tab, "Reverse left 1")
  }
}

type Change = move | hint | fresh_start | finish | letter | result | removal | letter_thrown_away

fn make(tab: BrowserTab, change: Change) {
  match change {
    :move => play(tab, "Reverse left 1, Reverse left 1")
    :hint => tab.click("Hint")
    :fresh_start => {
      start_over(tab)
      play(tab, "Riffle 4")
    }
    :finish => {
      tab.visit(letter_from("Al"))
      play(tab, par_moves)
    }
    :letter => tab.visit(letter_from("Ed"))
    :result => open_result(tab, result_by("Dee", two_spins_then_par))
    :removal => remove(tab, "Cy")
    :letter_thrown_away => {
      tab.visit(letter_from("Di"))
      play(tab, "Riffle 4")
    }
  }
}

// One tab makes a change, a second makes one of every kind, and the first mends its letter.
fn kept_after(change: Change, is_full: Bool) -> List<Text> {
  browser = if is_full { "full" } else { "roomy" }
  tab = open_page(letter_from("Di"), browser: browser)
  open_result(tab, result_by("Cy", four_moves))
  open_result(tab, result_by("Bo", five_moves))
  tab.visit("/#")
  play(tab, "Riffle 4")
  tab.set_storage_full(is_full)
  make(tab, change)
  tab.set_storage_full(false)

  other = open_page(letter_from("Flo"), browser: browser)
  play(other, "Cut 1")
  open_result(other, result_by("Eve", par_moves))
  remove(other, "Bo")
  throw_away(other, "Di")

  tab.visit("/#")
  play(tab, "Cut 3, Riffle 2")
  expect not is_warning(tab)
  other.reload()
  envelopes = other.texts(css(".mailbag li")).sorted()
  other.visit(scoreboard)
  envelopes + lines(other)
}

test "a spell of full storage makes no difference to what's kept, whatever two tabs did" {
  set_time_limit(120s)
  change = each(Change.all)
  expect kept_after(change, true) == kept_after(change, false)
}

test "each link that can't be kept brings the warning back" {
  set_time_limit(120s)
  tab = open_page()
  tab.set_storage_full(true)
  for address in [jos_link, link_to_result(result_by("Cy", four_moves)), letter_from("Al")] {
    tab.visit(address)
    expect is_warning(tab)
    tab.click("Dismiss")
  }
}

test "a finish that couldn't be saved becomes the best, beside the game that another tab has begun" {
  set_time_limit(120s)
  first = open_page()
  first.set_storage_full(true)
  play(first, par_moves)
  expect is_warning(first)
  first.set_storage_full(false)
  second = open_page()
  expect figures(second) == "Pieces 8 Moves 0 Par 3"
  play(second, "Cut 1")
  first.visit(jos_link)
  expect not is_warning(first)
  second.reload()
  expect figures(second) == "Pieces 7 Moves 1 Par 3"
  second.click("Mailbag")
  expect standings(second)[0] == "Your best: 3 moves"
  expect friends_letters(second) == ["A letter from Jo"]
}

test "a yes to Watch that couldn't be saved is kept, though another tab has started over" {
  set_time_limit(120s)
  first = open_page(link_to_result(result_by("Cy", four_moves)))
  first.set_storage_full(true)
  first.click("Watch: Cy’s result")
  answer(first, "Watch")
  expect is_warning(first)
  first.set_storage_full(false)
  second = open_page()
  play(second, "Cut 1")
  start_over(second)
  first.click("Go to your game")
  expect not is_warning(first)
  first.click("1 result")
  first.reload()
  first.click("Watch: Cy’s result")
  expect question(first) == "" and message(first).starts_with("Cy’s move 1 of 4")
}
