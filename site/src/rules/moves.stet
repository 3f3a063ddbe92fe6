// The ways to rearrange the row. Nothing is taped here.
import ./piece { Piece, copies_of, tapes_over }

pub table Shuffle | label: Str {
  reverse_left    | "Reverse left"
  cut             | "Cut"
  riffle          | "Riffle"
  reverse_right   | "Reverse right"
}

// The row is parted after `gap` pieces, and then the two parts are shuffled.
pub data Move { shuffle: Shuffle, gap: Int }

// Both parts need a piece. A riffle needs two on the left, since with one it would move nothing.
pub fn Move.is_legal(self, piece_count: Int) -> Bool {
  fewest_on_left = if @shuffle == :riffle { 2 } else { 1 }
  fewest_on_left <= @gap < piece_count
}

pub fn rearranged(pieces: [Piece], move: Move) -> List<Piece> {
  require move.is_legal(pieces.size)
  claim result.size == pieces.size
  claim every strip: Int { copies_of(strip, result) == copies_of(strip, pieces) }
  claim every seam: Int { tapes_over(seam, result) == tapes_over(seam, pieces) }

  (left, right) = (pieces[..move.gap], pieces[move.gap..])
  match move.shuffle {
    :reverse_left => reversed(left) + right
    :cut => right + left
    :riffle => riffled(left, right)
    :reverse_right => left + reversed(right)
  }
}

// The part is turned as a whole, so its pieces end up upside down as well as in reverse order.
fn reversed(part: [Piece]) -> List<Piece> {
  claim result.size == part.size
  claim every i in 0..part.size { result[i] == part[part.size - 1 - i].turned() }
  claim every strip: Int { copies_of(strip, result) == copies_of(strip, part) }
  claim every seam: Int { tapes_over(seam, result) == tapes_over(seam, part) }

  part.reversed().map(piece => piece.turned())
}

// Pieces fall from the left and the right by turns, and the rest of the longer part follows.
fn riffled(left: [Piece], right: [Piece]) -> List<Piece> {
  spec pair_count = min(left.size, right.size)
  claim result.size == left.size + right.size
  claim every i in 0..pair_count { result[2 * i] == left[i] and result[2 * i + 1] == right[i] }
  claim result[2 * pair_count..] == left[pair_count..] + right[pair_count..]
  claim every strip: Int {
    copies_of(strip, result) == copies_of(strip, left) + copies_of(strip, right)
  }

  claim every seam: Int {
    tapes_over(seam, result) == tapes_over(seam, left) + tapes_over(seam, right)
  }

  pairs = min(left.size, right.size)
  var fallen = List<Piece>()
  for i in 0..pairs {
    invariant every strip: Int {
      copies_of(strip, fallen) == copies_of(strip, left[..i]) + copies_of(strip, right[..i])
    }

    invariant every seam: Int {
      tapes_over(seam, fallen) == tapes_over(seam, left[..i]) + tapes_over(seam, right[..i])
    }

    fallen.push(left[i])
    fallen.push(right[i])
  }

  fallen + left[pairs..] + right[pairs..]
}
