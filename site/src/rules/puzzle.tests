import ./notation { row }

fn cut(gap: Int) -> Move { Move { shuffle: :cut, gap } }

test "par is the length of a solution that works" {
  puzzle = Puzzle.checked(row("0 2 1"), [Move { shuffle: :riffle, gap: 2 }])
  expect puzzle?.par() == 1
}

test "moves that leave the letter in pieces set no par" {
  expect Puzzle.checked(row("0 2 1"), []) is none
  expect Puzzle.checked(row("0 2 1"), [cut(1)]) is none
}

test "a solution with an illegal move in it is refused, though the rest would mend the letter" {
  riffle = Move { shuffle: :riffle, gap: 2 }
  expect Puzzle.checked(row("0 2 1"), [cut(3), riffle]) is none
  expect Puzzle.checked(row("0 2 1"), [riffle, cut(1)]) is none
}

test "a solution that would only work without tape is refused" {
  // Loose strips would go to 2 3 0 1 and then to 0 1 2 3, but the riffle leaves only two pieces.
  riffle = Move { shuffle: :riffle, gap: 2 }
  expect Puzzle.checked(row("2 0 3 1"), [riffle, cut(2)]) is none
  expect Puzzle.checked(row("2 0 3 1"), [riffle, cut(1)])?.par() == 2
}
