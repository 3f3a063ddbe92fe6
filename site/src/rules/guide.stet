// Gives hints. It remembers each solution that it has started someone on, so that following its
// hints always reaches the end, and reaches it in par from the start.
import ./attempt { Turn }
import ./moves { Move }
import ./puzzle { Puzzle }
import ./row { Row }
import ./solver

pub type Guide { known_turns: List<Turn> }
  claim every turn in @known_turns { turn.before.allows(turn.move) }

pub fn Guide.new(puzzle: Puzzle) -> Guide { Guide { known_turns: puzzle.solution.turns } }

pub fn Guide.next_move(edit self, row: Row) -> Move? {
  // A hint can always be played.
  claim if result is some(move) { row.allows(move) }

  if @known_move(row) is some(move) { return move }
  detour = Puzzle.checked(row, try solver.solve(row)) else panic("the solver's moves mend the row")
  @known_turns.extend(detour.solution.turns)
  @known_move(row)
}

fn Guide.known_move(self, row: Row) -> Move? {
  @known_turns.first_where(turn => turn.before == row)?.move
}
