import test_tabs { BrowserTab, TestColor, becomes_true, wait }
import /site/src/cases { aunt_beas_letter }
import /site/src/desk/reading { Original, Picture, open_letter, spelled }
import /site/src/letters/built_in { built_in_letters }
import /site/src/letters/letter { Letter }
import /site/src/steps { board, message, play_move }

with test_tabs

fn watch_par_solution(letter: Letter) -> BrowserTab {
  tab = open_letter(letter)
  for move in letter.shred().solution.moves() { play_move(tab, move) }
  tab.click("Watch the par solution")
  tab
}

fn is_showing(tab: BrowserTab, move_number: Int) -> Bool {
  message(tab).starts_with("Par move {move_number} of")
}

test "Aunt Bea's par solution shows the taped pieces before each move, and as it lands" {
  set_time_limit(120s)
  original = Original(aunt_beas_letter)
  tab = watch_par_solution(aunt_beas_letter)
  picture = Picture(tab, board())
  for i, (before, after) in [
    ("6 2 4 1 | 7 3 8 5", "6-7 2-3-4 8 1 | 5"),
    ("6-7 2-3-4 8 | 1 5", "1 5-6-7 2-3-4 | 8"),
    ("1 5-6-7 | 2-3-4 8", "1-2-3-4-5-6-7-8"),
  ] {
    expect becomes_true(10s, () => is_showing(tab, i + 1))
    expect original.row_in(picture) == before
    wait(2s)
    expect becomes_true(2s, () => original.row_in(picture) == after) and is_showing(tab, i + 1)
  }
}

test "at each size, every par move is shown on the row that the moves before it have taped" {
  set_time_limit(240s)
  letter = each(built_in_letters[1], built_in_letters[2], built_in_letters[4], built_in_letters[5])
  original = Original(letter)
  tab = watch_par_solution(letter)
  picture = Picture(tab, board())
  for i, turn in letter.shred().solution.turns {
    expected = spelled(turn.before.pieces, gap: turn.move.gap)
    expect becomes_true(10s, () => is_showing(tab, i + 1))
    expect original.row_in(picture) == expected

    // The pause is over, and this is the move's first frame.
    wait(1200ms)
    expect original.row_in(picture) == expected
  }
}

test "the par solution can be paused before a move or in the middle of one, and goes on from there" {
  set_time_limit(120s)
  original = Original(aunt_beas_letter)
  tab = watch_par_solution(aunt_beas_letter)
  picture = Picture(tab, board())
  tab.click("Pause")
  wait(20s)
  expect original.row_in(picture) == "6 2 4 1 | 7 3 8 5" and is_showing(tab, 1)
  at_rest = colors_across(picture)

  tab.click("Go on")
  wait(700ms)
  tab.click("Pause")
  in_the_air = colors_across(picture)
  wait(20s)
  expect in_the_air != at_rest and colors_across(picture) == in_the_air and is_showing(tab, 1)

  // It goes on by one frame, and doesn't make up for the time that it stood still.
  tab.click("Go on")
  wait(340ms)
  expect colors_across(picture) != in_the_air and original.row_in(picture) != "6-7 2-3-4 8 1 | 5"
  expect becomes_true(2s, () => original.row_in(picture) == "6-7 2-3-4 8 1 | 5")
  expect becomes_true(10s, () => is_showing(tab, 2))
  expect original.row_in(picture) == "6-7 2-3-4 8 | 1 5"
}

fn colors_across(picture: Picture) -> List<TestColor> {
  List.filled_by(24, i => picture.color(F64(i) * 50.0 - 575.0, 20.0))
}
