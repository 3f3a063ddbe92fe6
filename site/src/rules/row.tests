import ./moves { Shuffle }
import ./notation { pieces, row }

fn after(start: Str, shuffle: Shuffle, gap: Int) -> List<Piece> {
  row(start).after(Move { shuffle, gap }).pieces
}

test "a row needs every strip once, with its neighbors taped" {
  expect Row.of(pieces("2 0-1' 3")) is not none
  expect Row.of([]) is none
  expect Row.of(pieces("2 0 0")) is none
  expect Row.of(pieces("3 1 0")) is none
  expect Row.of(pieces("2 0 1")) is none
}

test "neighbors are taped when they meet" { expect after("1 3 2 0", :cut, 2) == pieces("2 0-1 3") }

test "neighbors that are both upside down are taped too" {
  expect after("0' 2 1'", :cut, 2) == pieces("0-1' 2")
}

test "neighbors that meet the wrong way around stay loose" {
  expect after("0 2 1", :cut, 2) == pieces("1 0 2")
  expect after("1' 2 0", :cut, 2) == pieces("0 1' 2")
  expect after("1' 2 0'", :cut, 2) == pieces("0' 1' 2")
}

test "the two ends of the letter aren't neighbors" {
  expect after("0 2 1 3", :cut, 3) == pieces("3 0 2 1")
}

test "one riffle can tape a whole run" {
  expect row("0 2 4 1 3 5").after(Move { shuffle: :riffle, gap: 3 }).is_whole()
}

test "tape changes how the next riffle falls" {
  riffle = Move { shuffle: :riffle, gap: 2 }
  once = row("0 4 1 3 5 2").after(riffle)
  expect once.pieces == pieces("0-1 4 3 5 2")
  expect once.after(riffle).pieces == pieces("0-1 3-5 2")
}
