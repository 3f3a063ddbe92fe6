// Each letter's scorecard. They're kept apart from the journal, so that no save of a game can drop
// a result, even from a tab that still runs an older page, and no result can change a game.
import json { Json }
import /site/src/letters/letter { Letter }
import /site/src/letters/link
import /site/src/results/scorecard { Scorecard }

pub type Scorebook { cards: Map<Text, Scorecard> = Map() }

pub Scorebook is Json

pub fn Scorebook.new() -> Scorebook { Scorebook {} }

pub fn Scorebook.card(self, letter: Letter) -> Scorecard {
  @cards.get(link.encode(letter)) else Scorecard()
}

pub fn Scorebook.card_to_change(edit self, letter: Letter) -> edit Scorecard {
  @cards.get_or_insert(link.encode(letter), Scorecard())
}

pub fn Scorebook.forget(edit self, letter: Letter) {
  // The letter is then as new, and every other is as it was.
  claim every other: Letter {
    @card(other)
      == if link.encode(other) == link.encode(letter) { Scorecard() } else { old @card(other) }
  }

  _ = @cards.swap_remove(link.encode(letter))
}
