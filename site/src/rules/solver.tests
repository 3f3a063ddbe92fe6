import random
import ./notation { row }
import ./puzzle { Puzzle }

// Loose strips in any order and either way up, or none if two of them happen to fit.
fn scattered(strip_count: Int, seed: Int) -> Row? {
  var rng = random.new(seed)
  var pieces = List.filled_by(strip_count, strip => Piece {
    first: strip,
    last: strip,
    is_upside_down: rng.chance(0.5),
  })

  rng.shuffle(edit pieces)
  Row.of(pieces)
}

test "a whole letter needs no moves" { expect solve(row("0-3'")) == some([]) }

test "a single riffle is found" {
  expect solve(row("0 2 4 1 3 5")) == some([Move { shuffle: :riffle, gap: 3 }])
}

test "any row can be mended" {
  set_time_limit(120s)
  for strip_count in [2, 3, 4, 5, 6, 8, 12, 24] {
    for seed in 0..240 / strip_count {
      start = scattered(strip_count, seed) else continue
      moves = solve(start) else panic("no solution for {strip_count} strips, from seed {seed}")
      expect Puzzle.checked(start, moves) is not none
    }
  }
}

// Every order of these strips, with each of them either way up.
fn arrangements(strips: [Int]) -> List<List<Piece>> {
  if strips.is_empty() { return [[]] }
  var all = List<List<Piece>>()
  for strip in strips {
    for rest in arrangements(strips.filter(other => other != strip)) {
      for is_upside_down in [false, true] {
        all.push([Piece { first: strip, last: strip, is_upside_down }] + rest)
      }
    }
  }

  all
}

// The search is likeliest to run out of new rows where there are few. A taped piece moves just as a
// strip does, so these stand for the end of every game.
test "every row of up to five pieces can be mended" {
  set_time_limit(120s)
  rows = arrangements(List.filled_by(each(1..=5), strip => strip)).filter_map(laid => Row.of(laid))
  expect not rows.is_empty()
  for start in rows {
    expect solve(start) is some(moves) and Puzzle.checked(start, moves) is not none
  }
}
