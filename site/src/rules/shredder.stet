// Makes puzzles by playing backward from the whole letter. That plants a solution in which every
// move tapes something, and in which the riffles tape several seams at once.
import random { Rng }
import ./moves { Move, Shuffle, rearranged }
import ./piece { Piece }
import ./puzzle { Puzzle }
import ./row { Row }
import ./solver

// A step backward is found by trial and error. After this many misses, it starts over.
const tries_for_a_step = 400

const plain_shuffles: List<Shuffle> = [:reverse_left, :cut, :reverse_right]

// Playing `move` on `row` leads to the row that this step was taken from.
type Step { row: Row, move: Move }

// The same seed always gives the same puzzle, which is how a link can describe one. So this file
// draws only by `below`, `float` and `sample`, which Stet keeps the same from release to release.
pub fn shred(strip_count: Int, seed: Int) -> Puzzle {
  require strip_count >= 4

  // No letter arrives already mended.
  claim result.start().pieces.size >= strip_count and result.par() >= 1

  var rng = random.new(seed)
  loop {
    planted = plant(strip_count, edit rng) else continue
    return shortened(planted)
  }
}

fn plant(strip_count: Int, edit rng: Rng) -> Puzzle? {
  var row = try Row.of([Piece { first: 0, last: strip_count - 1 }])
  var moves = List<Move>()

  // Riffles are the heart of the game, so every other move is one.
  var is_riffle = rng.float() < 0.5
  while row.pieces.size < strip_count {
    shuffle = if is_riffle { Shuffle.riffle } else { plain_shuffle(edit rng) }
    step = try step_back(row, shuffle, edit rng)
    moves.insert(0, step.move)
    row = step.row
    is_riffle = not is_riffle
  }

  Puzzle.checked(row, moves)
}

fn plain_shuffle(edit rng: Rng) -> Shuffle { plain_shuffles[rng.below(plain_shuffles.size)] }

fn step_back(row: Row, shuffle: Shuffle, edit rng: Rng) -> Step? {
  taped_seams = List.filled_by(row.strip_count - 1, seam => seam).filter(seam => row.is_taped(seam))
  for _ in 0..tries_for_a_step {
    // Any other move brings just one new pair of edges together.
    tear_count = if shuffle == :riffle { 2 + rng.below(2 + row.pieces.size / 3) } else { 1 }
    pieces = torn(row.pieces, rng.sample(taped_seams, tear_count))
    move = Move { shuffle, gap: 1 + rng.below(pieces.size - 1) }
    if not move.is_legal(pieces.size) { continue }

    // This is refused if the torn edges would still be side by side before the move.
    earlier = Row.of(before(move, pieces)) else continue
    return Step { row: earlier, move }
  }

  none
}

// The same strips in the same places, without the tape on these seams.
fn torn(pieces: [Piece], seams: [Int]) -> List<Piece> {
  pieces.flat_map(piece => {
    var parts = List<Piece>(), first = piece.first
    for strip in piece.first..=piece.last {
      if strip < piece.last and not seams.has(strip) { continue }
      parts.push(Piece { ..piece, first, last: strip })
      first = strip + 1
    }

    if piece.is_upside_down { parts.reversed() } else { parts }
  })
}

// The pieces that `move` would rearrange into these. It finds out where the move sends each place
// by making it on numbered stand-ins.
fn before(move: Move, pieces: [Piece]) -> List<Piece> {
  stand_ins = List.filled_by(pieces.size, place => Piece { first: place, last: place })
  var earlier: List<Piece> = copy pieces
  for place, stand_in in rearranged(stand_ins, move) {
    piece = pieces[place]
    earlier[stand_in.first] = if stand_in.is_upside_down { piece.turned() } else { piece }
  }

  earlier
}

// The shuffle may have left a shortcut, and par should take it.
fn shortened(take planted: Puzzle) -> Puzzle {
  claim result.start() == (old planted).start() and result.par() <= (old planted).par()

  moves = solver.solve(planted.start()) else return planted
  if moves.size >= planted.par() { return planted }
  Puzzle.checked(planted.start(), moves) else panic("the solver's moves mend the row")
}
