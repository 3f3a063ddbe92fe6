// A run of moves from one starting row. The solver's game is one, and so is the par solution.
import ./moves { Move }
import ./row { Row }

pub data Turn { before: Row, move: Move, after: Row }

// How many seams this turn taped.
pub fn Turn.join_count(self) -> Int { @before.pieces.size - @after.pieces.size }

pub fn Turn.new_seams(self) -> List<Int> { @after.seams_beyond(@before) }

pub type Attempt { pub readonly start: Row, pub readonly turns: List<Turn>, pub readonly row: Row }
  // Each turn is a legal move, played with taping in effect.
  claim every turn in @turns {
    turn.before.allows(turn.move) and turn.after == turn.before.after(turn.move)
  }
  // The turns lead from the start to the present row, with nothing in between.
  claim every i, turn in @turns {
    turn.before == if i == 0 { @start } else { @turns[i - 1].after }
  }
  claim @row == if @turns.is_empty() { @start } else { @turns[@turns.size - 1].after }
  // It's the same letter from first to last.
  claim @row.strip_count == @start.strip_count
  claim every turn in @turns { turn.before.strip_count == @start.strip_count }
  // Taped strips never separate, by any method that's here or is added later.
  claim @row.has_tape_of(@start)
  claim every turn in @turns { turn.before.has_tape_of(@start) }
  claim every method { @start == old @start and @row.has_tape_of(old @row) }

pub fn Attempt.new(start: Row) -> Attempt {
  claim result.start == start and result.turns.is_empty()

  Attempt { start, turns: [], row: start }
}

// Gives none if one of the moves isn't legal when its turn comes.
pub fn Attempt.replay(start: Row, moves: [Move]) -> Attempt? {
  claim if result is some(attempt) { attempt.is_run_of(start, moves) }

  // Moves that were once played can always be played again, and come out the same.
  claim every played: Attempt {
    if played.is_run_of(start, moves) { result == played }
  }

  var attempt = Attempt(start)
  for i, move in moves {
    // It has played just the moves so far, and agrees with any other run of them.
    invariant attempt.is_run_of(start, moves[..i])
    invariant every played: Attempt {
      if played.is_run_of(start, moves) { attempt.turns == played.turns[..i] }
    }

    if not attempt.play(move) { return none }
  }

  attempt
}

// Whether this began at `start`, and has played these moves and no others.
pub spec fn Attempt.is_run_of(self, start: Row, moves: [Move]) -> Bool {
  @start == start
    and @turns.size == moves.size
    and every i, turn in @turns { turn.move == moves[i] }
}

pub fn Attempt.moves(self) -> List<Move> {
  claim @is_run_of(@start, result)

  @turns.map(turn => turn.move)
}

// This attempt as it stood just before one of its turns.
pub fn Attempt.before_turn(self, position: Int) -> Attempt {
  require 0 <= position < @turns.size
  claim result.is_run_of(@start, @moves()[..position]) and result.row == @turns[position].before
  claim not result.row.is_whole()

  Attempt { start: @start, turns: @turns[..position], row: @turns[position].before }
}

// Returns false, and counts no move, if this one isn't legal.
pub fn Attempt.play(edit self, move: Move) -> Bool {
  claim result == (old @row).allows(move)
  claim if result { @moves() == old @moves() + [move] } else { identical(self, old self) }
  claim if result { @row == (old @row).after(move) }

  if not @row.allows(move) { return false }
  after = @row.after(move)
  @turns.push(Turn { before: @row, move, after })
  @row = after
  true
}

// Tape is for good, so a move can only be taken back if it taped nothing.
pub fn Attempt.can_undo(self) -> Bool {
  claim result == (@turns.last() is some(turn) and turn.before.has_tape_of(turn.after))

  @turns.last() is some(turn) and turn.new_seams().is_empty()
}

pub fn Attempt.undo(edit self) -> Bool {
  claim result == old @can_undo()
  claim if result { @turns == old @turns[..@turns.size - 1] } else { identical(self, old self) }

  if not @can_undo() { return false }
  turn = @turns.pop() else panic("there's a turn to undo")
  @row = turn.before
  true
}
