// What this browser remembers about each letter. It keeps moves and not rows, so a saved game is
// restored by playing it again, and can't break the rules.
import json { Json }
import /site/src/letters/letter { Letter }
import /site/src/letters/link
import /site/src/letters/mailbag { mailbag }
import /site/src/play/game { Game }
import /site/src/rules/moves { Move }

pub const max_friends_letters = 12

pub data Entry {
  code: Text,
  moves: List<Move> = [],
  hint_count: Int = 0,
  fewest_moves: Int? = none,
}

// The letter that was played last comes first.
pub data Journal { entries: List<Entry> = [] }
Journal is Json

pub fn Journal.entry(self, letter: Letter) -> Entry {
  code = link.encode(letter)
  @entries.first_where(entry => entry.code == code) else Entry { code }
}

pub fn Journal.game(self, letter: Letter) -> Game {
  entry = @entry(letter)
  Game.resumed(letter, entry.moves, entry.hint_count)
}

pub fn Journal.record(edit self, game: Game) {
  (letter, attempt) = (game.letter, game.attempt)
  var entry = Entry { ..@entry(letter), moves: attempt.moves(), hint_count: game.hint_count }
  if attempt.row.is_whole() {
    entry.fewest_moves = min(attempt.turns.size, entry.fewest_moves else attempt.turns.size)
  }

  @forget(letter)
  @entries.insert(0, entry)
  if @friends_letters().get(max_friends_letters) is some(oldest) { @forget(oldest) }
}

pub fn Journal.forget(edit self, letter: Letter) {
  code = link.encode(letter)
  @entries.retain(entry => entry.code != code)
}

pub fn Journal.friends_letters(self) -> List<Letter> {
  @entries.filter_map(entry => link.decode(entry.code)).filter(letter => not mailbag.has(letter))
}
