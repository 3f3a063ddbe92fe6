// Looks for a short way to mend a row. It's a beam search, so it may miss the very shortest.
import ./moves { Move, Shuffle }
import ./piece { Piece }
import ./row { Row }

// A wider beam finds slightly shorter solutions, but the page stands still while this runs.
const beam_width = 48

type Lead { row: Row, moves: List<Move> }

// Gives none if the search runs out of new rows to try, which no test has seen it do.
pub fn solve(start: Row) -> List<Move>? {
  var seen = Set<List<Piece>>.of([start.pieces])
  var leads: List<Lead> = [Lead { row: start, moves: [] }]
  loop {
    best = try leads.first()
    if best.row.is_whole() { return best.moves }
    leads = next_leads(leads, edit seen)
  }
}

// The most promising rows that are one move further on, with the best first.
fn next_leads(leads: [Lead], edit seen: Set<List<Piece>>) -> List<Lead> {
  var found = List<Lead>()
  for lead in leads {
    for move in legal_moves(lead.row) {
      found.push(Lead { row: lead.row.after(move), moves: lead.moves + [move] })
    }
  }

  found.sort_by(lead => (lead.row.pieces.size, turnarounds(lead.row.pieces)))
  var kept = List<Lead>()
  for lead in take found {
    if kept.size == beam_width { break }
    if seen.has(lead.row.pieces) { continue }
    seen.add(lead.row.pieces)
    kept.push(lead)
  }

  kept
}

fn legal_moves(row: Row) -> List<Move> {
  var moves = List<Move>()
  for gap in 1..row.pieces.size {
    for shuffle in Shuffle.all {
      move = Move { shuffle, gap }
      if row.allows(move) { moves.push(move) }
    }
  }

  moves
}

// How often the row changes which way up it is. The more it does, the more reversals it will need.
fn turnarounds(pieces: [Piece]) -> Int {
  var count = 0
  for i in 1..pieces.size {
    if pieces[i].is_upside_down != pieces[i - 1].is_upside_down { count += 1 }
  }

  count
}
