import test_tabs { css, wait }
import /site/src/cases { aunt_beas_letter }
import /site/src/letters/built_in { built_in_letters }
import /site/src/letters/letter { Level }
import /site/src/places
import /site/src/rules/moves { Move, Shuffle, rearranged }
import /site/src/steps { board, gap, play_move }
import ./reading { Original, Picture, open_draft, open_letter, spelled }

with test_tabs

test "the writer and the solver are both shown every strip of the paper, at each size" {
  set_time_limit(120s)
  (letter, expected) = each(
    (aunt_beas_letter, "6 2 4 1 | 7 3 8 5"),
    (built_in_letters[2], "4' 10' 6' 3' 8' 5 | 1 7 11' 9' 12' 2'"),
    (built_in_letters[4], "11 2 6' 3' 14 13 5' 15' | 10' 1 8' 4' 9 12 7' 16'"),
    (
      built_in_letters[5],
      "12 22' 23' 9' 14 21 7' 3' 1' 20 4 8' | 5' 17' 2' 11' 13 15 19' 6' 24' 10' 16 18'",
    ),
  )
  original = Original(letter)
  expect original.row_in(Picture(open_letter(letter), board())) == expected

  writer = open_draft(letter)
  writer.click("Shred it")
  wait(4s)
  expect original.row_in(Picture(writer, board())) == expected.replace("| ", "")
}

test "the board, the cards and the mailbag show each strip of a half-mended letter once" {
  set_time_limit(120s)
  level = each(Level.all)
  letter =
    built_in_letters.last_where(it => it.level == level) else panic("there's one of every size")
  original = Original(letter)
  tab = open_letter(letter)
  turns = letter.shred().solution.turns
  for turn in turns[..turns.size / 2] { play_move(tab, turn.move) }
  row = turns[turns.size / 2].before
  at = gap(tab)
  expect original.row_in(Picture(tab, board())) == spelled(row.pieces, gap: at)

  for shuffle in Shuffle.all {
    card = Picture(tab, css("[aria-label='{shuffle.label}'] canvas"))
    expect original.row_in(card) == spelled(rearranged(row.pieces, Move { shuffle, gap: at }))
  }

  tab.click("Mailbag")
  thumbnail = Picture(tab, css("a[href='{places.address_of(letter)}'] canvas"))
  expect original.row_in(thumbnail) == spelled(row.pieces)

  tab.back()
  for turn in turns[turns.size / 2..] { play_move(tab, turn.move) }
  wait(3s)
  expect original.row_in(Picture(tab, board(), scale: 1.14))
    == List.filled_by(level.strip_count, i => "{i + 1}").join("-")
}
