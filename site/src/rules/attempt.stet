// A run of moves from one starting row. The solver's game is one, and so is the par solution.
import ./moves { Move }
import ./row { Row }

pub data Turn { before: Row, move: Move, after: Row }

// How many seams this turn taped.
pub fn Turn.join_count(self) -> Int { @before.pieces.size - @after.pieces.size }

pub fn Turn.new_seams(self) -> List<Int> {
  List
    .filled_by(@after.strip_count - 1, seam => seam)
    .filter(seam => @after.is_taped(seam) and not @before.is_taped(seam))
}

pub type Attempt { pub readonly start: Row, pub readonly turns: List<Turn>, pub readonly row: Row }
  // Each turn is a legal move, played with taping in effect.
  claim every turn in @turns {
    turn.before.allows(turn.move) and turn.after == turn.before.after(turn.move)
  }
  // The turns lead from the start to the present row, with nothing in between.
  claim every i, turn in @turns {
    turn.before == if i == 0 { @start } else { @turns[i - 1].after }
  }
  claim @row == if @turns.is_empty() { @start } else { @turns[@turns.size - 1].after }

pub fn Attempt.new(start: Row) -> Attempt { Attempt { start, turns: [], row: start } }

// Gives none if one of the moves isn't legal when its turn comes.
pub fn Attempt.replay(start: Row, moves: [Move]) -> Attempt? {
  var attempt = Attempt(start)
  for move in moves {
    if not attempt.play(move) { return none }
  }

  attempt
}

pub fn Attempt.moves(self) -> List<Move> { @turns.map(turn => turn.move) }

// Returns false, and counts no move, if this one isn't legal.
pub fn Attempt.play(edit self, move: Move) -> Bool {
  claim result == (old @row).allows(move)
  claim if result { @moves() == old @moves() + [move] } else { identical(self, old self) }
  claim @start == old @start
  claim every seam: Int {
    if (old @row).is_taped(seam) { @row.is_taped(seam) }
  }

  if not @row.allows(move) { return false }
  after = @row.after(move)
  @turns.push(Turn { before: @row, move, after })
  @row = after
  true
}

// Tape is for good, so a move can only be taken back if it taped nothing.
pub fn Attempt.can_undo(self) -> Bool {
  @turns.last() is some(turn) and turn.new_seams().is_empty()
}

pub fn Attempt.undo(edit self) -> Bool {
  claim result == old @can_undo()
  claim if result { @turns == old @turns[..@turns.size - 1] } else { identical(self, old self) }
  claim @start == old @start
  claim every seam in 0..old @row.strip_count - 1 {
    if (old @row).is_taped(seam) { @row.is_taped(seam) }
  }

  if not @can_undo() { return false }
  turn = @turns.pop() else panic("there's a turn to undo")
  @row = turn.before
  true
}
