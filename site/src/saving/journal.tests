const spin = Move { shuffle: :reverse_left, gap: 1 }

fn played(moves: [Move]) -> Attempt {
  Attempt.replay(mailbag[0].shred().start(), moves) else panic("an illegal move")
}

test "the best finish is kept through a worse one and an unfinished one" {
  solution = mailbag[0].shred().solution.moves()
  var journal = Journal {}
  journal.record(mailbag[0], played([spin]), 0)
  expect journal.entry(mailbag[0]).fewest_moves is none
  for moves in [[spin, spin] + solution, solution, [spin, spin] + solution, [spin]] {
    journal.record(mailbag[0], played(moves), 0)
  }

  expect journal.entry(mailbag[0]).fewest_moves == 3 and journal.entries.size == 1
}

test "only the latest letters from friends are kept, and they don't push out the mailbag's" {
  var journal = Journal {}
  journal.record(mailbag[0], played([spin]), 0)
  for i in 1..=14 {
    journal.record(Letter { ..mailbag[0], note: "{i}" }, played([]), 0)
  }

  expect journal.friends_letters().map(letter => letter.note).join(" ")
    == "14 13 12 11 10 9 8 7 6 5 4 3"
  expect journal.entry(mailbag[0]).moves == [spin]
}

test "saved moves that can't be played give a fresh start" {
  entry = Entry { code: "", moves: [spin, Move { shuffle: :cut, gap: 99 }] }
  expect entry.attempt(mailbag[0].shred()) == played([])
}
