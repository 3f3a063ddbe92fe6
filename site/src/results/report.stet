// A result travels inside its link, as a letter does. The body of its code is a mark for which try
// it was, the sizes of the name and the letter, the count of hints, the letter, the name, and then
// a byte for each move.
import /site/src/letters/letter { Letter }
import /site/src/letters/link
import /site/src/rules/attempt { Attempt }
import /site/src/rules/moves { Move, Shuffle }
import /site/src/rules/puzzle { Puzzle }
import ./finish { Finish }
import ./name { Name }

const header_size = 8

// No letter's body starts with either of these, so a result's code can't be taken for a letter's.
const first_try_mark: u8 = 'F'
const retry_mark: u8 = 'R'

// What a result's link says, which may not be true.
pub data Report { letter: Letter, name: Name, finish: Finish }

// A report whose moves have been played through, from its letter's dealt row to the whole letter.
pub type CheckedReport { pub readonly report: Report, pub readonly puzzle: Puzzle }
  claim @puzzle == @report.letter.shred()
  claim Puzzle.checked(@puzzle.start(), @report.finish.moves) is not none

pub fn Report.checked(self) -> CheckedReport? {
  claim if result is some(checked) { checked.report == self }

  // No true result is turned away.
  claim every played: Attempt {
    if played.is_run_of(@letter.shred().start(), @finish.moves) and played.row.is_whole() {
      result is not none
    }
  }

  puzzle = @letter.shred()
  if Puzzle.checked(puzzle.start(), @finish.moves) is none { return none }
  CheckedReport { report: self, puzzle }
}

// Taking over a made-up result, and then a hint, can give more hints than a link has room for.
pub fn has_room_for(finish: Finish) -> Bool { u32.of(finish.hint_count) is not none }

pub fn encode(report: Report) -> Text { link.sealed(body_of(report), report.letter.seed) }

// Gives none for a code that was cut short or altered on its way.
pub fn decode(code: Str) -> Report? {
  claim never panics

  (body, seed) = try link.unsealed(code)
  report_in(body, seed)
}

// A result's link brings back exactly the result that was sent.
pub proof fn comes_back(report: Report) {
  claim if encode(report) returns code { decode(code) == report }

  if body_of(report) returns body {
    link.unseals(body, report.letter.seed)
    body_comes_back(report)
  }
}

proof fn body_comes_back(report: Report) {
  claim if body_of(report) returns body { report_in(body, report.letter.seed) == report }

  // Each part is found where it was put.
  if body_of(report) returns body {
    letter = link.body_of(report.letter)
    name_at = header_size + letter.size
    moves_at = name_at + report.name.size
    prove body.be16(2) == u16(letter.size) and body.be32(4) == u32(report.finish.hint_count)
    prove body[header_size..name_at] == letter
    prove body[name_at..moves_at] == report.name.bytes
    prove body.size == moves_at + report.finish.moves.size
    prove every i, move in report.finish.moves { move_in(body[moves_at + i]) == move }
    prove moves_in(body[moves_at..]) == report.finish.moves
    link.body_comes_back(report.letter)
  }
}

fn body_of(report: Report) -> List<u8> {
  letter = link.body_of(report.letter)
  mark = if report.finish.is_first_try { first_try_mark } else { retry_mark }
  var body: List<u8> = [mark, u8(report.name.size)]
  body.put_be16(u16(letter.size))
  body.put_be32(u32(report.finish.hint_count))
  body.extend(letter)
  body.extend(report.name)
  body.extend(report.finish.moves.map(move => byte_of(move)))
  body
}

fn report_in(body: [u8], seed: u32) -> Report? {
  [mark, name_size, ..] = body else return none
  if mark != first_try_mark and mark != retry_mark { return none }
  (letter_size, hint_count) = (try body.be16(2), try body.be32(4))
  name_at = header_size + Int(letter_size)
  moves_at = name_at + name_size
  if moves_at > body.size { return none }
  Report {
    letter: try link.letter_in(body[header_size..name_at], seed),
    name: try Name.of(try body[name_at..moves_at].utf8()),
    finish: Finish {
      moves: moves_in(body[moves_at..]),
      hint_count,
      is_first_try: mark == first_try_mark,
    },
  }
}

// This has room for a row of 64 pieces, and no letter has more than 24.
fn byte_of(move: Move) -> u8 {
  claim move_in(result) == move

  u8(move.gap * 4 + Int(move.shuffle))
}

fn move_in(byte: u8) -> Move { Move { shuffle: Shuffle.all[byte % 4], gap: byte / 4 } }

fn moves_in(bytes: [u8]) -> List<Move> { bytes.map(byte => move_in(byte)) }
