// What the page says about the game.
import /site/src/rules/attempt { Turn }
import /site/src/rules/moves { Move, Shuffle }

pub const opening =
  "Slide the scissors to a gap, then choose a move that brings neighbors together."

pub const undone = "That move is taken back."
pub const tape_is_for_good = "Tape is for good, so a move that taped something can’t be undone."
pub const starting_over = "You’ll get a fresh copy of the letter, shredded the same way."

pub table explanation(shuffle: Shuffle) -> Str {
  :riffle        => "Interleave the two parts"
  :cut           => "Swap the two parts"
  :reverse_left  => "Spin the left part around"
  :reverse_right => "Spin the right part around"
}

pub fn outcome(turn: Turn) -> Text {
  if turn.after.is_whole() { return "The letter is whole again." }
  if turn.join_count() == 0 { return "No neighbors met that time." }
  "Taped {turn.join_count().with_noun("seam", "seams")}! {turn.after.pieces.size} pieces are left."
}

pub fn hint(move: Move) -> Text { "Hint: try “{move.shuffle.label}” after piece {move.gap}." }
