// What the page says about the game.
import /site/src/results/finish { Finish }
import /site/src/results/scorecard { Line, Player }
import /site/src/rules/attempt { Attempt, Turn }
import /site/src/rules/moves { Move, Shuffle }
import /site/src/rules/piece { Piece }
import /site/src/rules/row { Row }

pub const opening =
  "Slide the scissors to a gap, then choose a move that brings neighbors together."

pub const whole_again = "The letter is whole again."
pub const undone = "That move is taken back."
pub const tape_is_for_good = "Tape is for good, so a move that taped something can’t be undone."
pub const overtaken = "This letter had more tape in another tab, so here is that game instead."
pub const starting_over = "You’ll get a fresh copy of the letter, shredded the same way."

pub const giving_up =
  "Your own game has tape that this row hasn’t. If you take over, that game and its tape are gone."

pub const spoiler = "Watching gives the letter away, and ends your first try."

pub table explanation(shuffle: Shuffle) -> Str {
  :riffle        => "Interleave the two parts"
  :cut           => "Swap the two parts"
  :reverse_left  => "Spin the left part around"
  :reverse_right => "Spin the right part around"
}

pub fn greeting(attempt: Attempt) -> Text {
  if attempt.row.is_whole() { return "You’ve already mended this one." }
  if attempt.turns.is_empty() { opening } else { "Everything is where you left it." }
}

pub fn outcome(turn: Turn) -> Text {
  if turn.after.is_whole() { return whole_again }
  if turn.join_count() == 0 { return "No neighbors met that time." }
  "Taped {turn.join_count().with_noun("seam", "seams")}! {turn.after.pieces.size} pieces are left."
}

// For a screen reader. With the numbers on, it says enough to solve the letter by.
pub fn scissors_place(row: Row, gap: Int, shows_numbers: Bool) -> Text {
  place = "After piece {gap} of {row.pieces.size}"
  if not shows_numbers { return place }
  "{place}. Left: {numbers(row.pieces[..gap])}. Right: {numbers(row.pieces[gap..])}."
}

fn numbers(pieces: [Piece]) -> Text { pieces.map(piece => piece_name(piece)).join(", ") }

fn piece_name(piece: Piece) -> Text {
  (first, last) = (piece.first + 1, piece.last + 1)
  if first == last {
    return if piece.is_upside_down { "{first} upside down" } else { "{first}" }
  }

  if piece.is_upside_down { "{last} to {first} upside down" } else { "{first} to {last}" }
}

pub fn hint(move: Move) -> Text { "Hint: try “{move.shuffle.label}” after piece {move.gap}." }

pub fn verdict(move_count: Int, par: Int) -> Text {
  if move_count < par { return "{par - move_count} under par!" }
  if move_count == par { "Right on par!" } else { "{move_count - par} over par" }
}

pub fn summary(move_count: Int, par: Int, hint_count: Int) -> Text {
  help = if hint_count == 0 { "" } else { ", with {hint_count.with_noun("hint", "hints")}" }
  "Mended in {move_count.with_noun("move", "moves")}{help}. Par is {par}."
}

pub fn sending(finish: Finish) -> Text {
  moves = finish.moves.size.with_noun("move", "moves")
  hints = finish.hint_count.with_noun("hint", "hints")
  "{moves} and {hints}, on {if finish.is_first_try { "a first try" } else { "a retry" }}."
}

pub fn replaying(owner: Str, solution: Attempt, position: Int) -> Text {
  move = solution.turns[position].move
  "{owner} move {position + 1} of {solution.turns.size}: {move.shuffle.label} after piece {move.gap}."
}

pub fn whose(player: Player) -> Text {
  match player {
    :you => "Your"
    :friend(name) => "{name}’s"
  }
}

pub fn watching(line: Line, position: Int?) -> Text {
  replaying(whose(line.score.player), line.attempt, position else return whole_again)
}

pub fn taken_over(player: Player, move_count: Int) -> Text {
  owner = if player == :you { "your own" } else { whose(player) }
  "You took over {move_count.with_noun("move", "moves")} from {owner} result."
}

pub fn standing(attempt: Attempt, fewest_moves: Int?) -> Text {
  if fewest_moves is some(count) { return "Your best: {count.with_noun("move", "moves")}" }
  if attempt.turns.is_empty() {
    "Not started"
  } else {
    "Under way, in {attempt.row.pieces.size} pieces"
  }
}

expect verdict(3, 5) == "2 under par!"
expect summary(1, 2, 2) == "Mended in 1 move, with 2 hints. Par is 2."
