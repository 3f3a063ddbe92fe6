// How someone says that they mended a letter.
import /site/src/rules/moves { Move }

pub data Finish { moves: List<Move>, hint_count: Int = 0, is_first_try: Bool }
