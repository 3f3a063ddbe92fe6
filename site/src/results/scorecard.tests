import /site/src/cases {
  aunt_beas_letter, five_moves, four_moves, moves_in, other_par_moves, par_moves,
}

const aunt_beas = aunt_beas_letter.shred()

table Way   | text: Str {
  par       | par_moves
  other_par | other_par_moves
  four      | four_moves
  five      | five_moves
}

table Friend | text: Str {
  ann        | "Ann"
  small_ann  | "ann"
  namesake   | "You"
}

type Hints = Int where 0 <= it <= 1

type Step =
  | receive(Friend, Way, Hints, Bool)
  | remove(Friend)
  | finish(Way, Hints)
  | start_over
  | watch

fn penalty(finish: Finish) -> Int {
  (if finish.is_first_try { 0 } else { 100 }) + 10 * finish.moves.size + finish.hint_count
}

// Picks the best of all that's left, again and again.
fn ranked(take had: List<Score>) -> List<Score> {
  var picked = List<Score>()
  while not had.is_empty() {
    var best = copy had[0]
    for score in had {
      if penalty(score.finish) < penalty(best.finish) { best = score }
    }

    had.retain(score => score.player != best.player)
    picked.push(best)
  }

  picked
}

test "the lines are those of a model that keeps every result" (steps: List<Step>) {
  var card = Scorecard(), had = List<Score>()
  for i, step in steps {
    match step {
      :receive(friend, way, hint_count, is_first_try) => {
        finish = Finish { moves: moves_in(way.text), hint_count, is_first_try }
        card.receive(friend.text, finish)
        had.push(Score { player: :friend(friend.text), finish })
      }
      :remove(friend) => {
        card.remove(friend.text)
        had.retain(score => score.player != :friend(friend.text))
      }
      :finish(way, hint_count) => {
        moves = moves_in(way.text)
        is_first_try = steps[..i].all(earlier => earlier is :receive(_, _, _, _) | :remove(_))
        expect card.finish(moves, hint_count) == is_first_try
        expect card.was_first_try(moves, hint_count) == is_first_try
        had.push(Score { player: :you, finish: Finish { moves, hint_count, is_first_try } })
      }
      :start_over => card.start_over()
      :watch => card.give_away()
    }

    expect card.lines(aunt_beas).map(line => line.score) == ranked(had)
    expect card.is_revealed == steps[..i + 1].any(done => done is :finish(_, _) | :watch)
  }
}

test "a saved result whose moves don't mend the letter gets no line" {
  var card = Scorecard()
  card.receive("Ann", Finish { moves: moves_in(each("", "Riffle 4", "Cut 8")), is_first_try: true })
  expect card.lines(aunt_beas).is_empty()
}
