import /site/src/rules/notation { row }

// With four strips, each is 300 wide and the spaces are 40.
test "pieces are as wide as their strips, and the row is centered" {
  expect lay_out(row("3 0-1 2'").pieces, 4).map(place => place.x) == [-490.0, 0.0, 490.0]
}

test "the row opens at the scissors" {
  placed = parted(row("3 0-1 2'"), 2.0)
  expect placed.map(place => place.x) == [-512.0, -22.0, 512.0]
  expect placed.map(place => place.side) == [some(Side.left), some(Side.left), some(Side.right)]
  expect scissors_x(row("3 0-1 2'"), 2.0) == 320.0
  expect scissors_x(row("3 0-1 2'"), 1.5) == 0.0
}

test "a point picks the nearest gap, and never a taped seam" {
  expect [-9000.0, -1.0, 1.0, 9000.0].filter_map(x => nearest_gap(row("3 0-1 2'"), x))
    == [1, 1, 2, 2]
  expect nearest_gap(row("0-3"), 0.0) is none
}
