// A shredded row, together with the solution that sets its par.
import ./attempt { Attempt }
import ./moves { Move }
import ./row { Row }

// An Attempt can only be made by playing, so no par is ever a guess.
pub type Puzzle { pub readonly solution: Attempt }
  claim @solution.row.is_whole()

// Plays the moves through, and gives none unless they mend the letter.
pub fn Puzzle.checked(start: Row, moves: [Move]) -> Puzzle? {
  solution = try Attempt.replay(start, moves)
  if not solution.row.is_whole() { return none }
  Puzzle { solution }
}

pub fn Puzzle.start(self) -> Row { @solution.start }

pub fn Puzzle.par(self) -> Int { @solution.turns.size }
