import ./notation { pieces }

// A second, plainer version of the rules. A card is a list of strips, numbered from 1, and a strip
// that's upside down is negative. So two strips fit just when the second is one more than the
// first.
type Card = List<Int>

fn cards_of(row: Row) -> List<Card> {
  row.pieces.map(piece => {
    card = List.filled_by(piece.width(), i => piece.first + i + 1)
    if piece.is_upside_down { card.reversed().map(strip => -strip) } else { card }
  })
}

fn turn_over(cards: [Card]) -> List<Card> {
  cards.reversed().map(card => card.reversed().map(strip => -strip))
}

fn play_by_hand(cards: [Card], move: Move) -> List<Card> {
  (left, right) = (cards[..move.gap], cards[move.gap..])
  var moved = List<Card>()
  match move.shuffle {
    :cut => moved = right + left
    :reverse_left => moved = turn_over(left) + right
    :reverse_right => moved = left + turn_over(right)
    :riffle => for i in 0..cards.size {
      if i < left.size { moved.push(left[i]) }
      if i < right.size { moved.push(right[i]) }
    }
  }

  for i in reverse 1..moved.size {
    if moved[i - 1].last() == some(moved[i][0] - 1) {
      card = moved.remove(i)
      moved[i - 1].extend(card)
    }
  }

  moved
}

test "every puzzle starts as loose strips, and its solution works when played by hand" (seed: u32) {
  set_time_limit(120s)
  strip_count = 8 + Int(seed % 5) * 4
  puzzle = shred(strip_count, seed)
  var cards = cards_of(puzzle.start())
  expect cards.size == strip_count
  for move in puzzle.solution.moves() { cards = play_by_hand(cards, move) }
  expect cards.size == 1 and cards[0].size == strip_count
  expect puzzle.par() < strip_count
}

test "any moves give the same row as they do by hand" (seed: u8, choices: List<(Shuffle, u8)>) {
  set_time_limit(120s)
  var row = shred(8, seed).start()
  var cards = cards_of(row)
  for (shuffle, gap) in choices {
    move = Move { shuffle, gap: gap % row.pieces.size }
    if not row.allows(move) { continue }
    row = row.after(move)
    cards = play_by_hand(cards, move)
    expect cards_of(row) == cards
  }
}

test "a seed keeps giving the same row, or links that have been sent would change" {
  expect shred(8, 1).start().pieces == pieces("3 7 5 4 1 6 0 2")
  expect shred(24, 1).start().pieces
    == pieces("11 21' 22' 8' 13 20 6' 2' 0' 19 3 7' 4' 16' 1' 10' 12 14 18' 5' 23' 9' 15 17'")
}

test "par takes a shortcut that the shuffle left" {
  var rng = random.new(1)
  expect plant(8, edit rng)?.par() == 4
  expect shred(8, 1).par() == 3
}
