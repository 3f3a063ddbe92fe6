// One letter's results, and whether this browser is still on its first try at it.
import json { Json }
import /site/src/rules/attempt { Attempt }
import /site/src/rules/moves { Move }
import /site/src/rules/puzzle { Puzzle }
import ./finish { Finish }

pub type Player = you | friend(Text)
pub data Score { player: Player, finish: Finish }

// A line of the scoreboard. Saved text can say anything, so only playing the moves makes one.
pub type Line { pub readonly score: Score, pub readonly attempt: Attempt }
  claim @attempt.is_run_of(@attempt.start, @score.finish.moves) and @attempt.row.is_whole()

pub type Scorecard {
  // Each player's highest-ranking finish, in the order that this browser had those.
  pub readonly scores: List<Score> = [],
  // Whether the letter has been mended here, or given away by watching.
  pub readonly is_revealed: Bool = false,
  // Whether the first game has made way for another.
  is_retrying: Bool = false,
}
  claim every method {
    if old @has_each_player_once() { @has_each_player_once() }
  }
  // Nobody's result is lost, except to a better one of their own.
  claim every method except [remove] { @keeps_scores_of(old self) }
  // Nobody gets a first try back.
  claim every method {
    if @is_on_first_try() { old @is_on_first_try() }
  }

Player is Json
Score is Json
pub Scorecard is Json { omits_defaults = true }

pub fn Scorecard.new() -> Scorecard {
  claim result.scores.is_empty() and result.is_on_first_try() and not result.is_revealed

  Scorecard {}
}

pub fn Scorecard.receive(edit self, name: Str, finish: Finish) {
  claim is_entered(Score { player: :friend(name), finish }, old @scores, @scores)
  claim @is_revealed == old @is_revealed and @is_on_first_try() == old @is_on_first_try()

  enter(edit @scores, Score { player: :friend(name), finish })
}

pub fn Scorecard.has_as_good(self, name: Str, finish: Finish) -> Bool {
  @scores.any(held => held.player == :friend(name) and held.finish.rank() <= finish.rank())
}

pub fn Scorecard.put_yours_last(edit self) {
  claim is_permutation(@scores, old @scores)

  @scores =
    @scores.filter(score => score.player != :you) + @scores.filter(score => score.player == :you)
}

pub fn Scorecard.remove(edit self, name: Str) {
  claim @scores == old @scores.filter(score => score.player != :friend(name))
  claim @is_revealed == old @is_revealed and @is_on_first_try() == old @is_on_first_try()

  @scores.retain(score => score.player != :friend(name))
}

// This browser has just mended the letter. Gives whether that was a first try.
pub fn Scorecard.finish(edit self, moves: [Move], hint_count: Int) -> Bool {
  claim result == old @is_on_first_try()
  claim @is_revealed and not @is_on_first_try()
  claim is_entered(your_score(moves, hint_count, result), old @scores, @scores)

  is_first_try = @is_on_first_try()
  enter(edit @scores, your_score(moves, hint_count, is_first_try))
  @is_revealed = true
  @is_retrying = not is_first_try
  is_first_try
}

// This is only for saving/older.stet. The letter has been mended before, and this is its saved
// game. If that's mended and isn't known here, it counts as a retry.
pub fn Scorecard.adopt_older_finish(edit self, attempt: Attempt, hint_count: Int) {
  claim @is_revealed and not @is_on_first_try()
  claim if attempt.row.is_whole() {
    is_entered(your_score(attempt.moves(), hint_count, false), old @scores, @scores)
  } else {
    @scores == old @scores
  }

  @is_revealed = true
  if attempt.row.is_whole() {
    enter(edit @scores, your_score(attempt.moves(), hint_count, false))
  }
}

pub fn Scorecard.start_over(edit self) {
  claim not @is_on_first_try() and @scores == old @scores and @is_revealed == old @is_revealed

  @is_retrying = true
}

pub fn Scorecard.give_away(edit self) {
  claim not @is_on_first_try() and @scores == old @scores and @is_revealed

  @is_revealed = true
}

// Two tabs have each changed the card that they'd `seen`. This has the changes of both.
pub fn Scorecard.merged(seen: Scorecard, held: Scorecard, stored: Scorecard) -> Scorecard {
  // Neither tab's new results are lost, except to one of the same player's that's as good.
  claim every score in held.scores { seen.scores.has(score) or is_matched(score, result.scores) }

  claim every score in stored.scores { seen.scores.has(score) or is_matched(score, result.scores) }

  // What either of them removed stays gone.
  claim every score in result.scores {
    if seen.scores.has(score) { held.scores.has(score) and stored.scores.has(score) }
  }

  if stored == seen { return held }
  var scores = stored.scores.filter(score => held.scores.has(score) or not seen.scores.has(score))
  for score in held.scores {
    if not seen.scores.has(score) { enter(edit scores, score) }
  }

  Scorecard {
    scores,
    is_revealed: held.is_revealed or stored.is_revealed,
    is_retrying: held.is_retrying or stored.is_retrying,
  }
}

pub fn Scorecard.is_on_first_try(self) -> Bool { not @is_revealed and not @is_retrying }

// Whether a saved game is the one that was finished on the first try.
pub fn Scorecard.was_first_try(self, moves: [Move], hint_count: Int) -> Bool {
  not @is_retrying and @scores.has(your_score(moves, hint_count, true))
}

// The scores that mend this puzzle, highest first.
pub fn Scorecard.lines(self, puzzle: Puzzle) -> List<Line> {
  claim every line in result {
    line.attempt.start == puzzle.start() and @scores.has(line.score)
  }

  claim every i in 1..result.size {
    not result[i].score.finish.outranks(result[i - 1].score.finish)
  }

  // None is left out, and those that tie stay in the order that they came.
  claim keeps_ties(
    result,
    @scores.filter_map(score => score.played_on(puzzle)),
    (one, other) => one.score.finish.rank() < other.score.finish.rank(),
  )

  @scores.filter_map(score => score.played_on(puzzle)).sorted_by(line => line.score.finish.rank())
}

fn Score.played_on(self, puzzle: Puzzle) -> Line? {
  claim if result is some(line) { line.score == self and line.attempt.start == puzzle.start() }
  claim every played: Attempt {
    if played.is_run_of(puzzle.start(), @finish.moves) and played.row.is_whole() {
      result is not none
    }
  }

  checked = try Puzzle.checked(puzzle.start(), @finish.moves)
  Line { score: self, attempt: checked.solution }
}

fn your_score(moves: [Move], hint_count: Int, is_first_try: Bool) -> Score {
  Score { player: :you, finish: Finish { moves, hint_count, is_first_try } }
}

fn enter(edit scores: List<Score>, score: Score) {
  claim is_entered(score, old scores, scores)

  rank = score.finish.rank()
  if scores.any(held => held.player == score.player and held.finish.rank() <= rank) { return }
  scores.retain(held => held.player != score.player)
  scores.push(score)
}

// A score replaces its player's only by outranking it, and is then the latest to have come.
spec fn is_entered(score: Score, before: [Score], after: [Score]) -> Bool {
  if every held in before {
    held.player != score.player or score.finish.outranks(held.finish)
  } {
    after == before.filter(held => held.player != score.player) + [score]
  } else {
    after == before
  }
}

spec fn is_matched(score: Score, scores: [Score]) -> Bool {
  any held in scores {
    held.player == score.player and not score.finish.outranks(held.finish)
  }
}

spec fn Scorecard.has_each_player_once(self) -> Bool {
  every player: Player { @scores.count(score => score.player == player) <= 1 }
}

pub spec fn Scorecard.keeps_scores_of(self, earlier: Scorecard) -> Bool {
  every held in earlier.scores {
    any score in @scores {
      score == held or (score.player == held.player and score.finish.outranks(held.finish))
    }
  }
}
