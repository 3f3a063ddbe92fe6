// A shredded row, together with the solution that sets its par.
import ./attempt { Attempt }
import ./moves { Move }
import ./row { Row }

// An Attempt can only be made by playing, so no par is ever a guess.
pub type Puzzle { pub readonly solution: Attempt }
  claim @solution.row.is_whole()

// Plays the moves through, and gives none unless they mend the letter.
pub fn Puzzle.checked(start: Row, moves: [Move]) -> Puzzle? {
  claim if result is some(puzzle) { puzzle.solution.is_run_of(start, moves) }

  // No true solution is turned away.
  claim every played: Attempt {
    if played.is_run_of(start, moves) and played.row.is_whole() { result?.solution == played }
  }

  solution = try Attempt.replay(start, moves)
  if not solution.row.is_whole() { return none }
  Puzzle { solution }
}

pub fn Puzzle.start(self) -> Row { @solution.start }

pub fn Puzzle.par(self) -> Int {
  claim result == @solution.moves().size

  // Par can always be made, starting from the row that the solver is dealt.
  claim Attempt.replay(@start(), @solution.moves()) is some(played)
    and played.row.is_whole()
    and played.turns.size == result

  @solution.turns.size
}

// Moves that can't all be played give a fresh start.
pub fn Puzzle.resumed(self, moves: [Move]) -> Attempt {
  claim result.is_run_of(@start(), moves) or result == Attempt(@start())
  claim every played: Attempt {
    if played.is_run_of(@start(), moves) { result == played }
  }

  Attempt.replay(@start(), moves) else Attempt(@start())
}
