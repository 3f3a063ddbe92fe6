import /site/src/cases { four_moves, moves_in, other_par_moves, par_moves, result_by, signed_by }
import /site/src/results/name { Name }

type Writer = al | di
type Friend = bo | cy | dee
type Way = short | as_short | long

type Step =
  | open(Writer)
  | receive(Writer, Friend, Way)
  | finish(Writer, Way)
  | remove(Writer, Friend)
  | throw_away(Writer)
  | reload

fn letter_by(writer: Writer) -> Letter {
  signed_by(if writer == :al { "Al" } else { "Di" })
}

table name_of(friend: Friend) -> Name {
  :bo  => "Bo"
  :cy  => "Cy"
  :dee => "Dee"
}

table moves_of(way: Way) -> Str {
  :short    => par_moves
  :as_short => other_par_moves
  :long     => four_moves
}

// Storage lists its keys in their own order.
fn reloaded(receipts: Receipts) -> Receipts {
  stored = receipts.turns.map((receipt, turn) => (receipt.key(), turn)).sorted()
  Receipts(turns: Map.of(stored, it => (Receipt.at(it.0) else panic("not a receipt"), it.1)))
}

test "receipts give the mailbag and the scoreboards that a plain list and scorebook would" (
  steps: List<Step>,
) {
  set_time_limit(120s)
  var memory = Memory(), letters = List<Letter>(), scores = Scorebook()
  for step in steps {
    match step {
      :open(writer) => {
        memory.bring_forward(letter_by(writer))
        letters = [letter_by(writer)] + letters.filter(other => other != letter_by(writer))
      }
      :receive(writer, friend, way) => {
        sent = Report { ..result_by(name_of(friend), moves_of(way)), letter: letter_by(writer) }
        memory.receive(sent)
        letters = [sent.letter] + letters.filter(other => other != sent.letter)
        scores.card_to_change(sent.letter).receive(sent.name, sent.finish)
      }
      :finish(writer, way) => {
        moves = moves_in(moves_of(way))
        expect memory.finish(Game.resumed(letter_by(writer), moves, 0, false))
          == scores.card_to_change(letter_by(writer)).finish(moves, 0)
      }
      :remove(writer, friend) => {
        memory.remove_result(letter_by(writer), name_of(friend))
        scores.card_to_change(letter_by(writer)).remove(name_of(friend))
      }
      :throw_away(writer) => {
        memory.forget(letter_by(writer))
        letters.retain(other => other != letter_by(writer))
        scores.forget(letter_by(writer))
      }
      :reload => memory.receipts = reloaded(memory.receipts)
    }
  }

  expect memory.latest_from_friends(9) == letters
  for letter in Writer.all.map(letter_by) {
    expect memory.card(letter) == scores.partial_card(letter)
  }
}
