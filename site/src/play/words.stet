// What a letter's own screen says about the game.
import /site/src/replay/captions { whole_again }
import /site/src/results/finish { Finish }
import /site/src/rules/attempt { Attempt, Turn }
import /site/src/rules/moves { Move, Shuffle }
import /site/src/rules/piece { Piece }
import /site/src/rules/row { Row }

pub const opening =
  "Slide the scissors to a gap, then choose a move that brings neighbors together."

pub const undone = "That move is taken back."
pub const tape_is_for_good = "Tape is for good, so a move that taped something can’t be undone."
pub const overtaken = "This letter had more tape in another tab, so here is that game instead."
pub const starting_over = "You’ll get a fresh copy of the letter, shredded the same way."

pub table explanation(shuffle: Shuffle) -> Str {
  :riffle        => "Interleave the two parts"
  :cut           => "Swap the two parts"
  :reverse_left  => "Spin the left part around"
  :reverse_right => "Spin the right part around"
}

pub fn greeting(attempt: Attempt) -> Text {
  if attempt.row.is_whole() { return "You’ve already mended this one." }
  if attempt.turns.is_empty() { opening } else { "Everything is where you left it." }
}

pub fn outcome(turn: Turn) -> Text {
  if turn.after.is_whole() { return whole_again }
  if turn.join_count() == 0 { return "No neighbors met that time." }
  "Taped {turn.join_count().with_noun("seam", "seams")}! {turn.after.pieces.size} pieces are left."
}

// For a screen reader. With the numbers on, it says enough to solve the letter by.
pub fn scissors_place(row: Row, gap: Int, shows_numbers: Bool) -> Text {
  place = "After piece {gap} of {row.pieces.size}"
  if not shows_numbers { return place }
  "{place}. Left: {numbers(row.pieces[..gap])}. Right: {numbers(row.pieces[gap..])}."
}

fn numbers(pieces: [Piece]) -> Text { pieces.map(piece => piece_name(piece)).join(", ") }

fn piece_name(piece: Piece) -> Text {
  (first, last) = (piece.first + 1, piece.last + 1)
  if first == last {
    return if piece.is_upside_down { "{first} upside down" } else { "{first}" }
  }

  if piece.is_upside_down { "{last} to {first} upside down" } else { "{first} to {last}" }
}

pub fn hint(move: Move) -> Text { "Hint: try “{move.shuffle.label}” after piece {move.gap}." }

pub fn verdict(move_count: Int, par: Int) -> Text {
  if move_count < par { return "{par - move_count} under par!" }
  if move_count == par { "Right on par!" } else { "{move_count - par} over par" }
}

pub fn summary(move_count: Int, par: Int, hint_count: Int) -> Text {
  help = if hint_count == 0 { "" } else { ", with {hint_count.with_noun("hint", "hints")}" }
  "Mended in {move_count.with_noun("move", "moves")}{help}. Par is {par}."
}

pub fn sending(finish: Finish) -> Text {
  moves = finish.moves.size.with_noun("move", "moves")
  hints = finish.hint_count.with_noun("hint", "hints")
  "{moves} and {hints}, on {if finish.is_first_try { "a first try" } else { "a retry" }}."
}

expect verdict(3, 5) == "2 under par!"
expect summary(1, 2, 2) == "Mended in 1 move, with 2 hints. Par is 2."
