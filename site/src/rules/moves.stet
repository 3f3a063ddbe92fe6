// The ways to rearrange the row. Nothing is taped here.
import ./piece { Piece, copies_of, tapes_over }

pub table Shuffle | label: Str {
  reverse_left    | "Reverse left"
  cut             | "Cut"
  riffle          | "Riffle"
  reverse_right   | "Reverse right"
}

// The row is parted after `gap` pieces, and then the two parts are shuffled.
pub data Move { shuffle: Shuffle, gap: Int }

// Both parts need a piece. A riffle needs two on the left, since with one it would move nothing.
pub fn Move.is_legal(self, piece_count: Int) -> Bool {
  fewest_on_left = if @shuffle == :riffle { 2 } else { 1 }
  fewest_on_left <= @gap < piece_count
}

pub fn rearranged(pieces: [Piece], move: Move) -> List<Piece> {
  require move.is_legal(pieces.size)
  claim is_outcome(result, move.shuffle, pieces[..move.gap], pieces[move.gap..])
  claim result.size == pieces.size
  claim every strip: Int { copies_of(strip, result) == copies_of(strip, pieces) }
  claim every seam: Int { tapes_over(seam, result) == tapes_over(seam, pieces) }

  (left, right) = (pieces[..move.gap], pieces[move.gap..])
  match move.shuffle {
    :reverse_left => reversed(left) + right
    :cut => right + left
    :riffle => riffled(left, right)
    :reverse_right => left + reversed(right)
  }
}

// The part is turned as a whole, so its pieces end up upside down as well as in reverse order.
fn reversed(part: [Piece]) -> List<Piece> {
  claim is_spun(result, part)
  claim every strip: Int { copies_of(strip, result) == copies_of(strip, part) }
  claim every seam: Int { tapes_over(seam, result) == tapes_over(seam, part) }

  part.reversed().map(piece => piece.turned())
}

// Pieces fall from the left and the right by turns, and the rest of the longer part follows.
fn riffled(left: [Piece], right: [Piece]) -> List<Piece> {
  claim is_riffled(result, left, right)
  claim every strip: Int {
    copies_of(strip, result) == copies_of(strip, left) + copies_of(strip, right)
  }

  claim every seam: Int {
    tapes_over(seam, result) == tapes_over(seam, left) + tapes_over(seam, right)
  }

  pairs = min(left.size, right.size)
  var fallen = List<Piece>()
  for i in 0..pairs {
    invariant every strip: Int {
      copies_of(strip, fallen) == copies_of(strip, left[..i]) + copies_of(strip, right[..i])
    }

    invariant every seam: Int {
      tapes_over(seam, fallen) == tapes_over(seam, left[..i]) + tapes_over(seam, right[..i])
    }

    fallen.push(left[i])
    fallen.push(right[i])
  }

  prove left == left[..pairs] + left[pairs..] and right == right[..pairs] + right[pairs..]
  fallen + left[pairs..] + right[pairs..]
}

// What follows says what each move does, for the claims.

spec fn is_outcome(row: [Piece], shuffle: Shuffle, left: [Piece], right: [Piece]) -> Bool {
  if row.size != left.size + right.size { return false }
  match shuffle {
    :cut => row[..right.size] == right and row[right.size..] == left
    :riffle => is_riffled(row, left, right)
    :reverse_left => is_spun(row[..left.size], left) and row[left.size..] == right
    :reverse_right => row[..left.size] == left and is_spun(row[left.size..], right)
  }
}

spec fn is_spun(spun: [Piece], part: [Piece]) -> Bool {
  spun.size == part.size and every i in 0..part.size { spun[i] == part[part.size - 1 - i].turned() }
}

spec fn is_riffled(row: [Piece], left: [Piece], right: [Piece]) -> Bool {
  pairs = min(left.size, right.size)
  row.size == left.size + right.size
    and (every i in 0..pairs { row[2 * i] == left[i] and row[2 * i + 1] == right[i] })
    and row[2 * pairs..] == left[pairs..] + right[pairs..]
}
