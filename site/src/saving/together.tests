// A browser gives each tab its own copy of storage, and another tab's writes reach it a little
// late. So tabs that act at once all start from the same storage, and the last write to each key
// wins.
import test_tabs { BrowserTab, css }
import /site/src/cases {
  aunt_beas_letter, five_moves, four_moves, par_moves, result_by, two_spins_then_par,
}
import /site/src/letters/built_in
import /site/src/letters/letter { Letter }
import /site/src/results/report { Report }
import /site/src/steps {
  friends_letters, idle_address, letter_from, lines, open_page, open_result, play, remove,
  scoreboard, storage_of, throw_away,
}

with test_tabs

type Deed =
  | new_letter
  | old_letter
  | result
  | better_result
  | result_for_new_letter
  | finish
  | removal
  | letter_thrown_away

const openings: List<Deed> = [
  :new_letter, :old_letter, :result, :better_result, :result_for_new_letter,
]

fn act(tab: BrowserTab, deed: Deed) {
  match deed {
    :new_letter => tab.visit(letter_from("Ed"))
    :old_letter => tab.visit(letter_from("Al"))
    :result => open_result(tab, result_by("Dee", two_spins_then_par))
    :better_result => open_result(tab, result_by("Dee", par_moves))
    :result_for_new_letter => open_result(tab, Report {
      ..result_by("Bo", five_moves),
      letter: Letter { ..aunt_beas_letter, sender: "Flo" },
    })
    :finish => {
      tab.visit("/#")
      play(tab, two_spins_then_par)
    }
    :removal => remove(tab, "Cy")
    :letter_thrown_away => throw_away(tab, "Di")
  }
}

fn open_copy(storage: Map<Text, Text?>, browser: Str) -> BrowserTab {
  tab = open_page(idle_address, browser: browser)
  for key, text in storage { tab.store(:local, key, text) }
  tab
}

// Di's letter was the last to be opened before, and the others may have come in any order.
fn kept_in(tab: BrowserTab) -> List<Text> {
  tab.visit("/#mailbag")
  tab.reload()
  letters = friends_letters(tab)
  opened = letters[..min(3, letters.size)].sorted()
  envelopes = tab.texts(css(".mailbag li")).sorted()
  tab.visit(scoreboard)
  opened + envelopes + lines(tab)
}

test "links that are opened at once lose nothing, and cost nothing that's done just then" {
  set_time_limit(120s)
  deeds = openings + [each(Deed.finish, :removal, :letter_thrown_away)]
  by_turns = open_page(letter_from("Al"))
  by_turns.visit(letter_from("Di"))
  open_result(by_turns, result_by("Cy", four_moves))
  before = storage_of(by_turns)

  var at_once = copy before
  for deed in each(deeds, deeds.reversed()) {
    act(by_turns, deed)
    tab = open_copy(before, deed.name)
    act(tab, deed)
    after = storage_of(tab)
    tab.close()
    for key in before.keys() + after.keys() {
      if after.get(key) != before.get(key) { at_once[key] = after.get(key) else none }
    }
  }

  expect kept_in(open_copy(at_once, "at once")) == kept_in(by_turns)
}
