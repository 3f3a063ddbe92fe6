// This browser's own part of each scorecard: your result, and the marks that end a first try.
// Friends' results are in receipts, apart from those in older saves. It's kept apart from the
// journal, so that no save of a game can drop a result, and no result can change a game.
import json { Json }
import /site/src/letters/letter { Letter }
import /site/src/letters/link
import /site/src/results/scorecard { Scorecard }

pub type Scorebook { cards: Map<Text, Scorecard> = Map() }

pub Scorebook is Json

pub fn Scorebook.new() -> Scorebook { Scorebook {} }

// Memory.card gives the whole card.
internal fn Scorebook.partial_card(self, letter: Letter) -> Scorecard {
  @card_at(link.encode(letter))
}

fn Scorebook.card_at(self, code: Str) -> Scorecard { @cards.get(code) else Scorecard() }

internal fn Scorebook.card_to_change(edit self, letter: Letter) -> edit Scorecard {
  @cards.get_or_insert(link.encode(letter), Scorecard())
}

pub fn Scorebook.forget(edit self, letter: Letter) {
  // The letter is then as new, and every other is as it was.
  claim every other: Letter {
    @partial_card(other)
      == if link.encode(other) == link.encode(letter) {
        Scorecard()
      } else {
        old @partial_card(other)
      }
  }

  _ = @cards.swap_remove(link.encode(letter))
}

// See Memory.merged.
pub fn Scorebook.merged(
  seen: Scorebook,
  held: Scorebook,
  stored: Scorebook,
  gone: [Text],
) -> Scorebook {
  var cards = copy stored.cards
  cards.retain((code, card) => held.cards.has(code) or seen.cards.get(code) != card)
  for code, card in held.cards {
    if card == seen.card_at(code) or gone.has(code) { continue }
    cards[code] = Scorecard.merged(seen.card_at(code), card, stored.card_at(code))
  }

  Scorebook { cards }
}
