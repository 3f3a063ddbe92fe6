import ./notation { pieces }

fn after(row: Str, shuffle: Shuffle, gap: Int) -> List<Piece> {
  rearranged(pieces(row), Move { shuffle, gap })
}

test "a cut swaps the two parts" { expect after("0 1 2 3 4", :cut, 2) == pieces("2 3 4 0 1") }

test "a reversed part is turned upside down, and the other is left alone" {
  expect after("0 1' 2-3 4", :reverse_left, 3) == pieces("2-3' 1 0' 4")
  expect after("0 1' 2-3 4", :reverse_right, 1) == pieces("0 4' 2-3' 1")
}

test "a riffle starts from the left, and ends with the rest of the longer part" {
  expect after("0 1 2 3 4 5", :riffle, 3) == pieces("0 3 1 4 2 5")
  expect after("0 1 2 3 4 5", :riffle, 2) == pieces("0 2 1 3 4 5")
  expect after("0 1 2 3 4 5", :riffle, 5) == pieces("0 5 1 2 3 4")
}

test "taped strips fall as one card in a riffle" {
  expect after("0-1 2 3 4 5", :riffle, 2) == pieces("0-1 3 2 4 5")
}

test "a move has to leave a piece on each side, and move something" {
  expect [0, 1, 2, 3, 4].filter(gap => Move { shuffle: :cut, gap }.is_legal(4)) == [1, 2, 3]
  expect [0, 1, 2, 3, 4].filter(gap => Move { shuffle: :riffle, gap }.is_legal(4)) == [2, 3]
}
