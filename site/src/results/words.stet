// What the scoreboard says about a result.
import /site/src/replay/captions { replaying, whole_again }
import ./scorecard { Line, Player }

pub const giving_up =
  "Your own game has tape that this row hasn’t. If you take over, that game and its tape are gone."

pub const spoiler = "Watching gives the letter away, and ends your first try."

pub fn whose(player: Player) -> Text {
  match player {
    :you => "Your"
    :friend(name) => "{name}’s"
  }
}

pub fn watching(line: Line, position: Int?) -> Text {
  replaying(whose(line.score.player), line.attempt, position else return whole_again)
}

pub fn taken_over(player: Player, move_count: Int) -> Text {
  owner = if player == :you { "your own" } else { whose(player) }
  "You took over {move_count.with_noun("move", "moves")} from {owner} result."
}
