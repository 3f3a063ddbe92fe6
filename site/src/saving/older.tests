// Saves that earlier versions of the page wrote, and tabs that still run one of those.
import json
import test_tabs { BrowserTab }
import /site/src/cases { aunt_beas_letter, four_moves, moves_in, par_moves, result_by }
import /site/src/letters/built_in { built_in_letters }
import /site/src/letters/letter { Letter }
import /site/src/letters/link
import /site/src/results/report { Report }
import /site/src/steps {
  board, idle_address, lines, link_to, names, open_page, open_result, play, remove, report_at, send,
  verdict, watch,
}

with test_tabs

const first_versions_journal = `{"entries":[{"code":"_____1VPhE6LPUWZ9BuR","moves":[{"shuffle":"cut","gap":6},{"shuffle":"reverse_left","gap":1}],"hint_count":2,"fewest_moves":7}]}`

// This letter starts as 8 4 2 6 3 1 5 7.
test "a game that the first version saved is still restored" {
  tab = open_page("/#write")
  tab.store(:local, "riffle.journal", first_versions_journal)
  tab.visit("/#letter=_____1VPhE6LPUWZ9BuR")
  tab.click("Numbers")
  expect tab.attribute(board(), "aria-valuetext")
    == "After piece 3 of 7. Left: 5 upside down, 7 to 8, 4. Right: 2, 6, 3, 1."
  expect tab.stored(:local, "riffle.journal") == first_versions_journal
}

// The journal, as the page from before results wrote it.
fn older_entry(letter: Letter, way: Str, rest: Str = "") -> Text {
  moves = moves_in(way).map(move => "\{\"shuffle\":\"{move.shuffle.name}\",\"gap\":{move.gap}}")
  "\{\"code\":\"{link.encode(letter)}\",\"moves\":[{moves.join(",")}]{rest}}"
}

fn save_as_older_page(tab: BrowserTab, entries: [Text], is_heard: Bool = true) {
  tab.store(:local, "riffle.journal", "\{\"entries\":[{entries.join(",")}]}", is_heard: is_heard)
}

test "in a save from before results, a mended game is a retry and one that's under way isn't" {
  set_time_limit(120s)
  tab = open_page(idle_address)
  save_as_older_page(tab, [
    older_entry(aunt_beas_letter, par_moves, rest: `,"hint_count":1,"fewest_moves":3`),
    older_entry(built_in_letters[2], "Riffle 8"),
  ])
  tab.click("Mend another letter")
  expect verdict(tab) == ["Right on par!", "Mended in 3 moves, with 1 hint. Par is 3."]
  expect report_at(send(tab, "Al"))
    == result_by("Al", par_moves, hint_count: 1, is_first_try: false)
  if each(false, true) { tab.click("Try again") }
  open_result(tab, result_by("Cy", four_moves))
  expect lines(tab) == ["Cy: 4 moves 0 hints", "*You: 3 moves 1 hint retry"]

  tab.visit(link_to(built_in_letters[2]))
  rest = "Reverse left 6, Riffle 4, Cut 3, Riffle 2"
  play(tab, rest)
  expect report_at(send(tab, "Al"))
    == Report { ..result_by("Al", "Riffle 8, {rest}"), letter: built_in_letters[2] }
}

test "a best finish from before results ends the first try, though its moves are gone" {
  set_time_limit(120s)
  tab = open_page()
  save_as_older_page(
    tab,
    [older_entry(aunt_beas_letter, "", rest: `,"fewest_moves":5`)],
    is_heard: each(true, false),
  )
  play(tab, par_moves)
  expect report_at(send(tab, "Al")) == result_by("Al", par_moves, is_first_try: false)
}

test "results outlast a save by a tab that still runs the page from before results" {
  set_time_limit(120s)
  tab = open_page(idle_address)
  open_result(tab, result_by("Cy", four_moves))
  save_as_older_page(tab, [older_entry(aunt_beas_letter, par_moves, rest: `,"fewest_moves":3`)])
  tab.reload()
  expect lines(tab) == ["Cy: 4 moves 0 hints", "*You: 3 moves 0 hints retry"]
}

test "taking over doesn't lose a finish that a page from before results has just saved" {
  set_time_limit(120s)
  tab = open_page(idle_address)
  watch(tab, result_by("Cy", four_moves), 2)
  save_as_older_page(tab, [older_entry(aunt_beas_letter, par_moves, rest: `,"fewest_moves":3`)])
  tab.click("Take over from here")
  tab.click("1 result")
  expect lines(tab) == ["Cy: 4 moves 0 hints", "*You: 3 moves 0 hints retry"]
}

// As the page from before receipts wrote them.
fn older_scores(names: [Str]) -> Text {
  finish = json.encode(result_by("Cy", four_moves).finish)
  scores = names.map(name => "\{\"player\":\{\"friend\":\"{name}\"},\"finish\":{finish}}")
  "\{\"cards\":\{\"{link.encode(aunt_beas_letter)}\":\{\"scores\":[{scores.join(",")}]}}}"
}

test "results that were saved before there were receipts came first, and can be bettered or removed" {
  set_time_limit(120s)
  tab = open_page(idle_address)
  tab.store(
    :local,
    "riffle.scores",
    older_scores(["Cy", "Eve", "Flo"]),
    is_heard: each(true, false),
  )
  open_result(tab, result_by("Ann", four_moves))
  tab.click("Go to your game")
  play(tab, four_moves)
  open_result(tab, result_by("Bo", four_moves))
  open_result(tab, result_by("Eve", par_moves))
  open_result(tab, result_by("Cy", four_moves))
  tab.reload()
  expect names(tab) == "Eve Cy Flo Ann *You Bo"
  for name in ["Eve", "Cy"] { remove(tab, name) }
  tab.reload()
  expect names(tab) == "Flo Ann *You Bo"
}
