// What's said under the board as moves are acted out, and after the last one.
import /site/src/rules/attempt { Attempt }

pub const whole_again = "The letter is whole again."

pub fn replaying(owner: Str, solution: Attempt, position: Int) -> Text {
  move = solution.turns[position].move
  "{owner} move {position + 1} of {solution.turns.size}: {move.shuffle.label} after piece {move.gap}."
}
