// A strip is known by its place in the original letter, counting from 0. The rules never see what
// is drawn on one, so two strips that look alike can't be mistaken for each other.

// The strips from `first` to `last`, taped together. A loose strip is a piece by itself.
pub data Piece { first: Int, last: Int, is_upside_down: Bool = false } where 0 <= first <= last

pub fn Piece.width(self) -> Int { @last - @first + 1 }

pub fn Piece.holds(self, strip: Int) -> Bool { @first <= strip <= @last }

// A seam has the number of the strip that was on its left in the original.
pub fn Piece.tapes(self, seam: Int) -> Bool { @first <= seam < @last }

// The same piece after half a turn on the desk.
pub fn Piece.turned(self) -> Piece {
  claim result.strips() == @strips().reversed().map(strip => strip.turned())

  Piece { ..self, is_upside_down: not @is_upside_down }
}

// Whether two edges of one cut would touch if `right` were laid just to the right of this piece.
pub fn Piece.fits(self, right: Piece) -> Bool {
  claim result == are_neighbors(@strip_at(@last - @first), right.strip_at(0))

  if @is_upside_down != right.is_upside_down { return false }
  if @is_upside_down { right.last == @first - 1 } else { @last == right.first - 1 }
}

pub fn Piece.taped_to(self, right: Piece) -> Piece {
  proved require @fits(right)
  claim result.strips() == @strips() + right.strips()

  Piece { ..self, first: min(@first, right.first), last: max(@last, right.last) }
}

// What follows describes the desk a strip at a time, for the claims.

pub spec data Strip { number: Int, is_upside_down: Bool }

spec fn Strip.turned(self) -> Strip { Strip { ..self, is_upside_down: not @is_upside_down } }

pub spec fn are_neighbors(left: Strip, right: Strip) -> Bool {
  step = if left.is_upside_down { -1 } else { 1 }
  right == Strip { ..left, number: left.number + step }
}

pub spec fn Piece.strip_at(self, offset: Int) -> Strip {
  number = if @is_upside_down { @last - offset } else { @first + offset }
  Strip { number, is_upside_down: @is_upside_down }
}

// The strips of a piece as they lie, from left to right.
pub spec fn Piece.strips(self) -> [Strip] {
  range_list(0, @last - @first + 1).map(offset => @strip_at(offset))
}

pub spec fn strips_of(pieces: [Piece]) -> [Strip] { pieces.flat_map(piece => piece.strips()) }

pub fn copies_of(strip: Int, pieces: [Piece]) -> Int { pieces.count(piece => piece.holds(strip)) }

pub fn tapes_over(seam: Int, pieces: [Piece]) -> Int { pieces.count(piece => piece.tapes(seam)) }

// The rules count strips by `holds` and tape by `tapes`, so this ties those to what's on the desk.
pub proof fn holds_and_tapes_what_it_shows(piece: Piece, strip: Int) {
  claim piece.holds(strip) == any shown in piece.strips() { shown.number == strip }
  claim piece.tapes(strip) == (piece.holds(strip) and strip < piece.last)

  offset = if piece.is_upside_down { piece.last - strip } else { strip - piece.first }
  prove if piece.holds(strip) { piece.strips()[offset].number == strip }
}
