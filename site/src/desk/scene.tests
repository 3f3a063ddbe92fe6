import /site/src/rules/notation { pieces, row }

test "a preview shows where each part's pieces fall, and gives away no tape" {
  placed = preview(row("0 2 4 1 3"), Move { shuffle: :riffle, gap: 3 }).placed
  expect placed.map(place => place.piece) == pieces("0 1 2 3 4")
  expect placed.map(place => place.side == Side.left) == [true, false, true, false, true]
}
