import ./notation { pieces, row }

const cut_one = Move { shuffle: :cut, gap: 1 }

test "a move that isn't legal isn't counted" {
  var attempt = Attempt(row("1 3 2 0"))
  expect not attempt.play(Move { shuffle: :cut, gap: 4 })
  expect not attempt.play(Move { shuffle: :riffle, gap: 1 })
  expect attempt.turns.is_empty()
}

test "a turn knows which seams it taped" {
  var attempt = Attempt(row("0-1 5 2 4 3"))
  expect attempt.play(Move { shuffle: :riffle, gap: 2 })
  expect attempt.row.pieces == pieces("0-2 5 4 3")
  expect attempt.turns[0].new_seams() == [1] and attempt.turns[0].join_count() == 1
}

test "a move that taped nothing can be taken back" {
  var attempt = Attempt(row("0 2 1 3"))
  expect not attempt.undo()
  expect attempt.play(cut_one) and attempt.play(cut_one)
  expect attempt.undo() and attempt.undo()
  expect attempt == Attempt(row("0 2 1 3"))
}

test "undo stops at the last move that taped something" {
  var attempt = Attempt(row("1 3 2 0"))
  expect attempt.play(cut_one) and attempt.play(cut_one)
  expect attempt.undo()
  expect not attempt.undo()
  expect attempt.row.pieces == pieces("3 2 0-1")
}
