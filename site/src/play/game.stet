// One letter's game, as the page holds it and saves it.
import /site/src/letters/letter { Letter }
import /site/src/results/scorecard { Line }
import /site/src/rules/attempt { Attempt }
import /site/src/rules/moves { Move }
import /site/src/rules/puzzle { Puzzle }

pub type Game {
  pub readonly letter: Letter,
  pub readonly puzzle: Puzzle,
  pub readonly attempt: Attempt,
  pub readonly hint_count: Int,
  // Whether a hint has been counted since the row last changed.
  pub readonly is_hinted: Bool,
}
  // The solver and par both start from the row that this letter is shredded into.
  claim @puzzle == @letter.shred()
  claim @attempt.start == @puzzle.start()
  claim every method { @letter == old @letter }
  // Taped strips never separate. Starting over deals a fresh copy of the letter.
  claim every method except [start_over, try_again] { @attempt.row.has_tape_of(old @attempt.row) }
  // Once a hint has been counted, asking again is free until the row changes, and no longer.
  claim every method except [start_over, try_again] {
    if @attempt.row != old @attempt.row {
      not @is_hinted
    } else if old @is_hinted {
      @is_hinted and @hint_count == old @hint_count
    }
  }

// Moves that can't all be played give a fresh start.
pub fn Game.resumed(letter: Letter, moves: [Move], hint_count: Int, is_hinted: Bool) -> Game {
  claim result.letter == letter
    and result.hint_count == hint_count
    and result.is_hinted == is_hinted
  claim result.attempt.moves() == moves or result.attempt.turns.is_empty()
  claim every played: Attempt {
    if played.is_run_of(result.puzzle.start(), moves) { result.attempt == played }
  }

  puzzle = letter.shred()
  Game { letter, puzzle, attempt: puzzle.resumed(moves), hint_count, is_hinted }
}

// The game that one of this letter's lines had after its first few moves, with all of its hints.
pub fn Game.taken_over(letter: Letter, line: Line, move_count: Int) -> Game {
  puzzle = letter.shred()
  if line.attempt.start != puzzle.start() { panic("a line is played from its letter's dealt row") }
  Game {
    letter,
    puzzle,
    attempt: line.attempt.before_turn(move_count),
    hint_count: line.score.finish.hint_count,
    is_hinted: false,
  }
}

pub fn Game.play(edit self, move: Move) -> Bool {
  claim result == old @attempt.row.allows(move)
  claim if result { @attempt.moves() == old @attempt.moves() + [move] } else { self == old self }
  claim @hint_count == old @hint_count

  if not @attempt.play(move) { return false }
  @is_hinted = false
  true
}

pub fn Game.undo(edit self) -> Bool {
  claim result == old @attempt.can_undo()
  claim if result {
    @attempt.turns == old @attempt.turns[..@attempt.turns.size - 1]
  } else {
    self == old self
  }

  claim @hint_count == old @hint_count

  if not @attempt.undo() { return false }
  @is_hinted = false
  true
}

pub fn Game.count_hint(edit self) {
  claim @attempt == old @attempt and @is_hinted
  claim if not old @is_hinted { @hint_count == old @hint_count + 1 }

  if not @is_hinted { @hint_count += 1 }
  @is_hinted = true
}

pub fn Game.start_over(edit self) {
  claim @attempt.turns.is_empty() and @hint_count == 0 and not @is_hinted

  @attempt = Attempt(@puzzle.start())
  @hint_count = 0
  @is_hinted = false
}

// A mended letter can be started over without asking.
pub fn Game.try_again(edit self) {
  claim if old @attempt.row.is_whole() { @attempt.turns.is_empty() } else { self == old self }

  if @attempt.row.is_whole() { @start_over() }
}
