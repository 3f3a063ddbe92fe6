import json
import test_tabs { css, role, wait }
import /site/src/cases {
  aunt_beas_letter, five_moves, four_moves, jos_code, moves_in, other_par_moves, par_moves,
  result_by,
}
import /site/src/letters/link
import /site/src/saving/journal { Entry }
import /site/src/steps {
  answer, dialog_button, figures, friends_letters, idle_address, lines, link_to_result, names,
  open_page, open_result, play, question, remove, report_at, scoreboard, send, standings,
  start_over,
}
import ./name { name_from }

with test_tabs

test "a result that's sent from one browser is the one line of another's scoreboard" {
  set_time_limit(120s)
  ann = open_page(browser: "ann")
  ann.click("Hint")
  play(ann, four_moves)
  address = send(ann, " Ann ")
  tab = open_page(address)
  tab.visit(address)
  expect tab.texts(css("hgroup > *")) == ["A letter from Aunt Bea", "Scoreboard · Par 3"]
  expect lines(tab) == ["Ann: 4 moves 1 hint"]
  tab.reload()
  expect lines(tab) == ["Ann: 4 moves 1 hint"]
  tab.click("Go to your game")
  expect figures(tab) == "Pieces 8 Moves 0 Par 3"
}

test "first tries come first, then fewer moves, fewer hints and whichever came first" {
  set_time_limit(120s)
  tab = open_page(idle_address)
  open_result(tab, result_by("Dee", par_moves, is_first_try: false))
  open_result(tab, result_by("Ann", four_moves, hint_count: 1))
  open_result(tab, result_by("Bo", five_moves))
  open_result(tab, result_by("Cy", four_moves))
  open_result(tab, result_by("Eve", four_moves))
  five: List<Text> = [
    "Cy: 4 moves 0 hints",
    "Eve: 4 moves 0 hints",
    "Ann: 4 moves 1 hint",
    "Bo: 5 moves 0 hints",
    "Dee: 3 moves 0 hints retry",
  ]
  expect lines(tab) == five
  open_result(tab, result_by("Ann", par_moves, is_first_try: false))
  open_result(tab, result_by("Cy", four_moves))
  expect lines(tab) == five

  open_result(tab, result_by("Bo", other_par_moves))
  open_result(tab, result_by("Bo", par_moves))
  expect names(tab) == "Bo Cy Eve Ann Dee"
  tab.click("Go to your game")
  play(tab, four_moves)
  tab.back()
  expect names(tab) == "Bo Cy Eve *You Ann Dee"
}

test "names are matched exactly, and a friend who's called You isn't you" {
  set_time_limit(120s)
  tab = open_page()
  play(tab, four_moves)
  open_result(tab, result_by("You", par_moves))
  open_result(tab, result_by("you", five_moves))
  expect names(tab) == "You *You you"
}

test "a name that looks like markup is shown as it was typed" {
  set_time_limit(120s)
  tab = open_page(idle_address)
  open_result(tab, result_by(`"><img src=x> &amp;`, par_moves))
  expect names(tab) == `"><img src=x> &amp;` and tab.count(css("img")) == 0
  tab.click(css(".line [aria-label^='Remove']"))
  expect question(tab) == `Remove "><img src=x> &amp;’s result?`
}

test "a screen reader gets a named table with its headings, and is told if it's empty" {
  set_time_limit(120s)
  tab = open_page(scoreboard)
  expect tab.is_visible("Nobody has a result for this letter yet.")
  open_result(tab, result_by("Cy", four_moves))
  expect not tab.is_visible("Nobody has a result for this letter yet.")
  expect tab.count(role(:region, "Scoreboard")) == 1 and tab.count(role(:table, "Scoreboard")) == 1
  expect tab.texts(role(:columnheader)) == ["Place", "Name", "Finish", "Actions"]
  expect tab.texts(role(:cell)) == ["1", "Cy", "4 moves 0 hints", "Watch"]
}

test "your highest-ranking finish outlasts Try again, Start over and a shorter retry" {
  set_time_limit(120s)
  tab = open_page()
  play(tab, five_moves)
  tab.click("Try again")
  play(tab, par_moves)
  tab.click("Try again")
  play(tab, "Riffle 4")
  start_over(tab)
  tab.reload()
  open_result(tab, result_by("Cy", four_moves))
  expect lines(tab) == ["Cy: 4 moves 0 hints", "*You: 5 moves 0 hints"]
  tab.click("Mailbag")
  expect standings(tab)[0] == "Your best: 3 moves"
}

test "a result that's cut short, or doesn't end by mending its letter, is damaged and saves nothing" {
  set_time_limit(120s)
  good = link_to_result(result_by("Ann", par_moves))
  var addresses: List<Text> = [good.first_bytes(good.size - 5), "/#result=", "/#result"]
  for way in ["", "Riffle 4, Cut 3", "Riffle 4, Cut 5, Riffle 2", "{par_moves}, Cut 1"] {
    addresses.push(link_to_result(result_by("Ann", way)))
  }

  tab = open_page(idle_address)
  for address in addresses {
    tab.visit(address)
    expect tab.texts(css("h1")) == ["This result was damaged in the post"]
    expect tab.stored_keys(:local) == []
  }
}

test "a finish of 303 moves is sent and shown whole" {
  set_time_limit(120s)
  spins = "Reverse left 1, ".repeat(300)
  ann = open_page(idle_address, browser: "ann")
  entry = Entry { code: link.encode(aunt_beas_letter), moves: moves_in(spins) }
  ann.store(:local, "riffle.journal", "\{\"entries\":[{json.encode(entry)}]}")
  ann.click("Mend another letter")
  play(ann, par_moves)
  address = send(ann, "Ann")
  expect report_at(address) == result_by("Ann", spins + par_moves)
  expect lines(open_page(address)) == ["Ann: 303 moves 0 hints"]
}

test "the scoreboard is worked by the keyboard alone" {
  set_time_limit(120s)
  tab = open_page(idle_address)
  open_result(tab, result_by("Cy", four_moves))
  open_result(tab, result_by("Bo", five_moves))
  expect tab.is_focused(css("h1"))
  for next in [
    "Go to your game",
    "Watch: Cy’s result",
    "Remove: Cy’s result",
    "Watch: Bo’s result",
  ] {
    tab.press("tab")
    expect tab.is_focused(next)
  }

  tab.press("enter")
  tab.press_in(dialog_button("Watch"), "enter")
  expect tab.is_focused("Pause")
  for (key, next) in [
    ("space", "Go on"), ("tab", "Stop watching"), ("enter", "Watch: Bo’s result"),
    ("enter", "Pause"),
  ] {
    tab.press(key)
    expect tab.is_focused(next)
  }

  wait(30s)
  expect tab.is_focused(css("#stage"))
  tab.press_in("Remove: Bo’s result", "enter")
  tab.press_in(dialog_button("Remove"), "enter")
  expect names(tab) == "Cy" and not tab.is_visible("Stop watching")
  expect tab.is_focused(css(".ranking"))
}

test "30 long names fit a small phone, and watching the last brings the board into view" {
  set_time_limit(240s)
  tab = open_page(idle_address)
  tab.resize(320, 640)
  wide = "W".repeat(28)
  for i in 10..40 {
    name = name_from("{wide}{i}") else panic("that's a name")
    open_result(tab, result_by(name, five_moves, hint_count: 12, is_first_try: false))
  }

  expect lines(tab) == List<Text>.filled_by(30, i => "{wide}{i + 10}: 5 moves 12 hints retry")
  for box in tab.bounding_boxes(css(".line bdi, .line button, .retry")) {
    expect box.x >= 0.0 and box.x + box.width <= 320.0
  }

  tab.click("Remove: {wide}39’s result")
  expect not tab.overflows_horizontally(css("dialog"))
  answer(tab, "Cancel")
  tab.click("Watch: {wide}39’s result")
  answer(tab, "Watch")
  for part in ["html", ".ranking", ".moves"] { expect not tab.overflows_horizontally(css(part)) }
  for box in tab.bounding_boxes(css(".board, #pause")) {
    expect box.y >= -1.0 and box.y + box.height <= 640.0
  }
}

test "your own link gets a friend's line, and removing that leaves yours" {
  set_time_limit(120s)
  tab = open_page()
  play(tab, par_moves)
  tab.visit(send(tab, "Al"))
  expect lines(tab) == ["*You: 3 moves 0 hints", "Al: 3 moves 0 hints"]
  remove(tab, "Al")
  tab.reload()
  expect lines(tab) == ["*You: 3 moves 0 hints"]
  tab.click("Mailbag")
  expect standings(tab)[0] == "Your best: 3 moves" and tab.count(css(".tally")) == 0
}

test "a scoreboard's address saves no letter, whether it's whole or cut short" {
  set_time_limit(120s)
  address = "/#scoreboard={jos_code}"
  tab = open_page(address)
  expect tab.is_visible("Nobody has a result for this letter yet.")
  tab.visit(address.first_bytes(address.size - 1))
  expect tab.texts(css("h1")) == ["This letter was damaged in the post"]
  tab.click("Mailbag")
  expect friends_letters(tab) == [] and tab.stored_keys(:local) == []
}
