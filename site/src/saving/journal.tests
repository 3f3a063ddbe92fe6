import /site/src/cases {
  aunt_beas_letter, five_moves, four_moves, moves_in, par_moves, result_by, signed_by,
}
import /site/src/letters/built_in { built_in_letters }
import /site/src/results/scorecard { Scorecard }
import /site/src/rules/moves { Shuffle }
import ./memory { Memory }

const spin = Move { shuffle: :reverse_left, gap: 1 }

fn played(moves: [Move], letter: Letter = aunt_beas_letter) -> Game {
  var game = Journal {}.game(letter)
  for move in moves { expect game.play(move) }
  game
}

test "the best finish is kept through a worse one and an unfinished one" {
  solution = aunt_beas_letter.shred().solution.moves()
  var journal = Journal {}
  expect journal.record(played([spin]))
  expect journal.entry(aunt_beas_letter).fewest_moves is none
  for moves in [[spin, spin] + solution, solution, [spin, spin] + solution, [spin]] {
    journal.start_over(aunt_beas_letter)
    expect journal.record(played(moves))
  }

  expect journal.entry(aunt_beas_letter).fewest_moves == 3 and journal.entries.size == 1
}

fn latest_notes(journal: Journal, count: Size) -> Text {
  Memory(journal: journal).latest_from_friends(count).map(letter => letter.note).join(" ")
}

test "every letter from a friend is kept, and they don't push out the built-in ones" {
  var journal = Journal {}
  expect journal.record(played([spin]))
  for i in 1..=14 {
    expect journal.record(played([], letter: Letter { ..aunt_beas_letter, note: "{i}" }))
  }

  expect latest_notes(journal, 99) == "14 13 12 11 10 9 8 7 6 5 4 3 2 1"
  expect latest_notes(journal, 3) == "14 13 12"
  expect journal.entry(aunt_beas_letter).moves == [spin]
}

test "saved moves that can't be played give a fresh start" {
  entry = Entry {
    code: link.encode(aunt_beas_letter),
    moves: [spin, Move { shuffle: :cut, gap: 99 }],
  }

  expect Journal { entries: [entry] }.game(aunt_beas_letter) == played([])
}

test "playing a letter that's already here brings it to the front" {
  letters = List.filled_by(12, i => Letter { ..aunt_beas_letter, note: "{i}" })
  var journal = Journal {}
  for letter in letters { expect journal.record(played([], letter: letter)) }
  expect journal.record(played([spin]))
  expect journal.record(played([spin], letter: letters[5]))
  expect latest_notes(journal, 12) == "5 11 10 9 8 7 6 4 3 2 1 0"
}

type Step = play(Shuffle, u8) | undo | count_hint | start_over | reload | switch_letter

// The claim on `record` says nothing if restoring a game panics, so this does restore them.
test "two letters that are played by turns both come back as they were left" (steps: List<Step>) {
  set_time_limit(120s)
  var journal = Journal {}
  var game = played([]), other = played([], letter: signed_by("Sam"))
  for step in steps {
    match step {
      :play(shuffle, gap) => _ = game.play(Move { shuffle, gap: gap % 8 })
      :undo => _ = game.undo()
      :count_hint => game.count_hint()
      :start_over => {
        journal.start_over(game.letter)
        game.start_over()
      }
      :reload => journal = json.decode<Journal>(json.encode(journal))
      :switch_letter => (game, other) = (other, game)
    }

    expect journal.record(game)
  }

  expect journal.game(game.letter) == game and journal.game(other.letter) == other
}

type HintStep = ask | play(Shuffle, u8) | undo | start_over | reload

test "a hint is counted once for each stay at a row, whenever the page is reloaded" (
  steps: List<HintStep>,
) {
  set_time_limit(120s)
  var journal = Journal {}, game = played([])
  var stay = 0, hinted_stays = Set<Int>()
  for step in steps {
    row = copy game.attempt.row
    match step {
      :ask => {
        game.count_hint()
        expect journal.record_hints(game)
        hinted_stays.add(stay)
      }
      :play(shuffle, gap) => if game.play(Move { shuffle, gap: gap % 8 }) {
        expect journal.record(game)
      }
      :undo => if game.undo() { expect journal.record(game) }
      :start_over => {
        journal.start_over(game.letter)
        game.start_over()
        hinted_stays = Set()
      }
      :reload => game = json.decode<Journal>(json.encode(journal)).game(game.letter)
    }

    if game.attempt.row != row { stay += 1 }
    expect game.hint_count == hinted_stays.size
  }
}

fn line_of(way: Str) -> Line {
  var card = Scorecard()
  card.receive("Bo", result_by("Bo", way, hint_count: 2).finish)
  card.lines(aunt_beas_letter.shred())[0]
}

test "taking over gives the game that playing those moves would, and leaves all else alone" {
  way = each(par_moves, four_moves, five_moves)
  move_count = each(1..moves_in(way).size)
  other = played([spin], letter: built_in_letters[1])
  var journal = Journal {}, mended = played([spin, spin] + moves_in(five_moves))
  mended.count_hint()
  expect journal.record(mended) and journal.record(other)
  expect journal.take_over(aunt_beas_letter, line_of(way), move_count)
  taken = journal.game(aunt_beas_letter)
  expect taken.attempt == played(moves_in(way)[..move_count]).attempt
  expect taken.hint_count == 2 and not taken.is_hinted
  expect journal.entry(aunt_beas_letter).fewest_moves == 7
    and journal.game(built_in_letters[1]) == other
}

// Riffle 4 tapes 2-3-4 and 6-7. Cut 1 tapes only 5-6, and the line's next move adds those.
test "taking over is refused just when a game that's under way would lose tape" {
  (own, move_count, is_accepted) = each(
    ("Riffle 4", 1, false),
    ("Riffle 4", 2, true),
    ("Reverse left 1", 1, true),
    ("Cut 1, Riffle 4, Riffle 3", 2, false),
    ("Cut 1, Riffle 4, Riffle 3", 3, true),
  )
  var journal = Journal {}
  expect journal.record(played(moves_in(own)))
  before = copy journal
  expect journal.take_over(aunt_beas_letter, line_of(four_moves), move_count) == is_accepted
  expect (journal == before) == not is_accepted
}
