// How someone says that they mended a letter.
import json { Json }
import /site/src/rules/moves { Move }

pub data Finish { moves: List<Move>, hint_count: Int = 0, is_first_try: Bool }

Finish is Json

// The lower this is, the higher the finish ranks.
pub fn Finish.rank(self) -> (Bool, Int, Int) { (not @is_first_try, @moves.size, @hint_count) }

// First tries rank above retries, then fewer moves, then fewer hints.
pub spec fn Finish.outranks(self, other: Finish) -> Bool {
  if @is_first_try != other.is_first_try { return @is_first_try }
  if @moves.size != other.moves.size { return @moves.size < other.moves.size }
  @hint_count < other.hint_count
}
