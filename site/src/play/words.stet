// What the page says about the game.
import /site/src/rules/attempt { Turn }
import /site/src/rules/moves { Shuffle }

pub const opening =
  "Slide the scissors to a gap, then choose a move that brings neighbors together."

pub table explanation(shuffle: Shuffle) -> Str {
  :riffle        => "Interleave the two parts"
  :cut           => "Swap the two parts"
  :reverse_left  => "Spin the left part around"
  :reverse_right => "Spin the right part around"
}

pub fn outcome(turn: Turn) -> Text {
  if turn.after.is_whole() { return "The letter is whole again." }
  if turn.join_count() == 0 { return "No neighbors met that time." }
  "Taped {turn.join_count().with_noun("seam", "seams")}! {turn.after.pieces.size} pieces are left."
}
