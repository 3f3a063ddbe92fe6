import /site/src/cases { five_moves, four_moves, other_par_moves, par_moves, result_by }
import ./name { name_from }

fn sample() -> Report { result_by("Zoë", five_moves, hint_count: 2) }

test "a result comes back from its code" (
  letter: Letter,
  typed: Text,
  steps: List<(Shuffle, u8)>,
  hint_count: u32,
  is_first_try: Bool,
) {
  moves = steps.map(((shuffle, gap)) => Move { shuffle, gap: gap % 24 })
  sent = Report {
    letter,
    name: name_from(typed) else "Ann",
    finish: Finish { moves, hint_count, is_first_try },
  }

  expect decode(encode(sent)) == sent
}

test "the longest letter and name come back, with 70,000 moves and as many hints" {
  var sent = result_by("🙂".repeat(30), "Reverse right 23, ".repeat(70_000), hint_count: 70_000)
  sent.letter = Letter { ..sent.letter, note: "🙂".repeat(240), sender: "🙂".repeat(30) }
  expect decode(encode(sent)) == sent
}

test "a result's code that has been sent can still be read" {
  expect decode(
    "AAAABAXtcZA5nHu7CFYPswjwykEsTfbdLmOiCM84W5aBZMjdPz3Z9ZfhDehhYEeC288gAmENpIjH_HGl4nE7YpAl9B4UNjaTRvTkFb-j4iXUY4aHaDy0dJKN2RjCCURcq63A1CdMytiBO-sACOhvA5UrMJofpJcTBgYNwN2j-YdzEeQ"
  ) == sample()
}

test "a result's code that's cut short, or has one wrong character, is refused" {
  code = encode(sample())
  for at in 0..code.size {
    var altered: List<u8> = copy code.bytes
    altered[at] = if altered[at] == 'A' { 'B' } else { 'A' }
    expect decode(altered.utf8_lossy()) is none and decode(code.first_bytes(at)) is none
  }
}

test "a result's code and a letter's aren't taken for each other" {
  expect decode(link.encode(sample().letter)) is none and link.decode(encode(sample())) is none
}

// Anyone can work out a checksum, so the rest of a code can't be trusted either.
fn forged(name: [u8], mark: u8 = 'F', letter_size: u8 = 4) -> Text {
  header: List<u8> = [mark, u8(name.size), 0, letter_size, 0, 0, 0, 0]
  link.sealed(concat([header, [3, 3, 0, 'B'], name]), 7)
}

test "a code with a good checksum is still refused if it doesn't hold a result" {
  expect decode(forged("Ann"))?.name == "Ann"
  for name in ["", "\u{200b}", " Ann", "A".repeat(31)] { expect decode(forged(name)) is none }
  expect decode(forged([0xff])) is none
  expect decode(forged("Ann", mark: 'G')) is none
  expect decode(forged("Ann", letter_size: each(3, 5))) is none
}

test "a result passes its check just when its last move leaves the letter whole" {
  for way in [par_moves, other_par_moves, four_moves, five_moves] {
    expect result_by("Ann", way).checked() is not none
  }

  for way in ["", "Riffle 4, Cut 3", "Riffle 4, Cut 5, Riffle 2", "{par_moves}, Cut 1"] {
    expect result_by("Ann", way).checked() is none
  }
}
