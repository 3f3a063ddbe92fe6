// The row of pieces on the desk, and the taping that follows each move.
import ./moves { Move, rearranged }
import ./piece { Piece, copies_of, strips_of, tapes_over }

pub type Row { pub readonly strip_count: Int, pub readonly pieces: List<Piece> }
  claim @strip_count >= 1
  // Every strip of the letter appears exactly once, and there are no others.
  claim every strip: Int {
    copies_of(strip, @pieces) == if 0 <= strip < @strip_count { 1 } else { 0 }
  }
  // True neighbors never lie side by side without tape.
  claim is_settled(@pieces)

// Gives none unless these pieces make up one letter, and have no taping left to do.
pub fn Row.of(pieces: [Piece]) -> Row? {
  claim if result is some(row) { row.pieces == pieces }

  strip_count = pieces.sum(piece => piece.width())
  if strip_count < 1 or pieces.any(piece => piece.last >= strip_count) { return none }
  if any strip in 0..strip_count { copies_of(strip, pieces) != 1 } { return none }
  if not is_settled(pieces) { return none }
  Row { strip_count, pieces }
}

pub fn Row.is_whole(self) -> Bool {
  claim result == (@pieces.size == 1)
  claim if result {
    @pieces[0].first == 0 and @pieces[0].last == @strip_count - 1
  }

  if @pieces.size != 1 { return false }

  // The one piece holds both ends of the letter, and nothing past them.
  prove copies_of(0, @pieces) == 1 and copies_of(@strip_count - 1, @pieces) == 1
  prove copies_of(@strip_count, @pieces) == 0
  true
}

pub fn Row.is_taped(self, seam: Int) -> Bool {
  claim result == any piece in @pieces { piece.first <= seam < piece.last }
  claim if result { 0 <= seam < @strip_count - 1 }

  prove every piece in @pieces { copies_of(piece.last, @pieces) >= 1 }
  tapes_over(seam, @pieces) > 0
}

pub spec fn Row.has_tape_of(self, other: Row) -> Bool {
  every seam: Int {
    if other.is_taped(seam) { @is_taped(seam) }
  }
}

// The seams that are taped here, and aren't in `other`.
pub fn Row.seams_beyond(self, other: Row) -> List<Int> {
  claim result.is_empty() == other.has_tape_of(self)

  List
    .filled_by(@strip_count - 1, seam => seam)
    .filter(seam => @is_taped(seam) and not other.is_taped(seam))
}

pub fn Row.allows(self, move: Move) -> Bool {
  spec has_two_parts = move.gap >= 1 and @pieces.size - move.gap >= 1
  claim result == (has_two_parts and not (move.shuffle == :riffle and move.gap == 1))

  move.is_legal(@pieces.size)
}

pub fn Row.after(self, move: Move) -> Row {
  require @allows(move)
  claim result.strip_count == @strip_count

  // Nobody is charged for a move that moves nothing.
  claim result != self

  // Taped strips never separate.
  claim result.has_tape_of(self)

  // Each strip stays where the move left it. A piece can only hold strips in their original order,
  // so no tape joins two that weren't neighbors, or that lie the wrong way around.
  claim strips_of(result.pieces) == strips_of(rearranged(@pieces, move))

  proof moves_something(self, move)
  Row { ..self, pieces: taped(rearranged(@pieces, move)) }
}

proof fn moves_something(row: Row, move: Move) {
  require row.allows(move)
  claim rearranged(row.pieces, move) != row.pieces

  // A place that gets another piece, or its own piece upside down, and where that piece comes from.
  (to, from) = match move.shuffle {
    :cut => (0, move.gap)
    :riffle => (1, move.gap)
    :reverse_left => (0, move.gap - 1)
    :reverse_right => (move.gap, row.pieces.size - 1)
  }

  prove rearranged(row.pieces, move)[to].first == row.pieces[from].first
  if to < from {
    strip = row.pieces[from].first
    prove copies_of(strip, row.pieces[..from]) == 0
  }
}

fn is_settled(pieces: [Piece]) -> Bool {
  every i in 1..pieces.size { not pieces[i - 1].fits(pieces[i]) }
}

fn taped(loose: [Piece]) -> List<Piece> {
  claim is_settled(result)
  claim result.size < loose.size or result == loose
  claim strips_of(result) == strips_of(loose)
  claim every strip: Int { copies_of(strip, result) == copies_of(strip, loose) }
  claim every seam: Int { tapes_over(seam, result) >= tapes_over(seam, loose) }

  var laid = List<Piece>()
  for i, piece in loose {
    invariant is_settled(laid)
    invariant laid.size < i or laid == loose[..i]
    invariant strips_of(laid) == strips_of(loose[..i])
    invariant every strip: Int { copies_of(strip, laid) == copies_of(strip, loose[..i]) }
    invariant every seam: Int { tapes_over(seam, laid) >= tapes_over(seam, loose[..i]) }

    if laid.last() is some(previous) and previous.fits(piece) {
      laid[laid.size - 1] = previous.taped_to(piece)
    } else {
      laid.push(piece)
    }
  }

  laid
}
