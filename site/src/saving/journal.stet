// The saved game and the best finish of each letter that has been played. It keeps moves and not
// rows, so a saved game is restored by playing it again, and can't break the rules.
import json { Json }
import /site/src/letters/letter { Letter }
import /site/src/letters/link
import /site/src/play/game { Game }
import /site/src/results/scorecard { Line }
import /site/src/rules/moves { Move }

pub data Entry {
  code: Text,
  moves: List<Move> = [],
  hint_count: Int = 0,
  is_hinted: Bool = false,
  fewest_moves: Int? = none,
}

Entry is Json { omits_defaults = true }

// The letter that was played last comes first, but the mailbag's order comes from Memory.
pub type Journal { entries: List<Entry> = [] }
  // No letter leaves unless it's thrown away, however many arrive.
  claim every method except [forget] { @keeps_letters_of(old self) }
  // Whichever tab saves, and however far behind it is, a letter that's still here keeps its tape.
  claim every method except [start_over, try_again, take_over] { @keeps_tape_of(old self) }

pub Journal is Json

pub fn Journal.new() -> Journal { Journal {} }

pub fn Journal.entry(self, letter: Letter) -> Entry {
  // A letter gets its own entry or a blank one, and never another letter's.
  claim result.code == link.encode(letter)
  claim if @entries.any(entry => entry.code == result.code) {
    @entries.has(result)
  } else {
    result == Entry { code: result.code }
  }

  @entry_at(link.encode(letter))
}

fn Journal.entry_at(self, code: Str) -> Entry {
  @entries.first_where(entry => entry.code == code) else Entry { code }
}

pub fn Journal.codes(self) -> List<Text> { @entries.map(entry => entry.code) }

pub fn Journal.game(self, letter: Letter) -> Game {
  entry = @entry(letter)
  Game.resumed(letter, entry.moves, entry.hint_count, entry.is_hinted)
}

// Gives false if the saved game has tape that this one lacks, because another tab is ahead.
pub fn Journal.record(edit self, game: Game) -> Bool {
  claim if (old self).game(game.letter) returns before {
    result == game.attempt.row.has_tape_of(before.attempt.row)
  }

  claim result or self == old self

  // The game comes back just as it was, with all of its tape.
  claim if result and @game(game.letter) returns restored { restored == game }
  claim if result {
    @entry(game.letter).moves == game.attempt.moves()
      and @entry(game.letter).hint_count == game.hint_count
      and @entry(game.letter).is_hinted == game.is_hinted
  }

  // The best finish is the shortest that there has been.
  spec best = old @entry(game.letter).fewest_moves
  spec move_count = game.attempt.turns.size
  spec is_new_best =
    result and game.attempt.row.is_whole() and not (best is some(count) and count <= move_count)
  claim @entry(game.letter).fewest_moves == if is_new_best { some(move_count) } else { best }

  // This letter comes first. Every other is still here, unaltered and in the same order.
  spec others = old @entries.filter(entry => entry.code != link.encode(game.letter))
  claim if result { @entries == [@entry(game.letter)] + others }

  saved_row = game.puzzle.resumed(@entry(game.letter).moves).row
  if not saved_row.seams_beyond(game.attempt.row).is_empty() { return false }

  entry = @entry(game.letter).updated(game)
  @entries.retain(other => other.code != entry.code)
  @entries.insert(0, entry)

  // Every other letter has the entry that it had.
  prove every other: Letter {
    if link.encode(other) == link.encode(game.letter) { other == game.letter }
  } by {
    link.codes_differ(other, game.letter)
  }

  prove every other: Letter {
    if other != game.letter
        and @entry(other) returns now
        and (old self).entry(other) returns before {
      now == before
    }
  }

  true
}

// A tab may have fallen behind another, and a hint there mustn't replace the other's game. Gives
// whether the hints were recorded.
pub fn Journal.record_hints(edit self, game: Game) -> Bool {
  spec is_up_to_date = old @entry(game.letter).moves == game.attempt.moves()
  claim result == is_up_to_date
  claim @entry(game.letter).moves == old @entry(game.letter).moves
  claim if is_up_to_date {
    @entry(game.letter).hint_count == game.hint_count
      and @entry(game.letter).is_hinted == game.is_hinted
  } else {
    self == old self
  }

  @entry(game.letter).moves == game.attempt.moves() and @record(game)
}

fn Entry.updated(self, game: Game) -> Entry {
  var entry = Entry {
    ..self,
    moves: game.attempt.moves(),
    hint_count: game.hint_count,
    is_hinted: game.is_hinted,
  }

  if game.attempt.row.is_whole() {
    entry.fewest_moves = min(entry.moves.size, @fewest_moves else entry.moves.size)
  }

  entry
}

pub fn Journal.forget(edit self, letter: Letter) {
  claim @entries == old @entries.filter(entry => entry.code != link.encode(letter))
  claim every other: Letter {
    if @has(other) { @entry(other) == old @entry(other) }
  }

  code = link.encode(letter)
  @entries.retain(entry => entry.code != code)
}

pub fn Journal.start_over(edit self, letter: Letter) {
  claim @is_started_over(letter, old self)

  code = link.encode(letter)
  for edit entry in @entries {
    if entry.code != code { continue }
    entry.moves = []
    entry.hint_count = 0
    entry.is_hinted = false
  }
}

// This needs no yes, so it's the saved game that has to be mended, and not just one tab's. Gives
// whether a new try begins, which it also does if another tab has already cleared the moves away.
pub fn Journal.try_again(edit self, letter: Letter) -> Bool {
  claim result == @entry(letter).moves.is_empty()
  claim if (old self).game(letter) returns before {
    if before.attempt.row.is_whole() {
      @is_started_over(letter, old self)
    } else {
      self == old self
    }
  }

  if not @game(letter).attempt.row.is_whole() { return @entry(letter).moves.is_empty() }
  @start_over(letter)
  true
}

// Gives false if that would cost the saved game tape, unless it's mended and so needs no yes.
pub fn Journal.take_over(edit self, letter: Letter, line: Line, move_count: Int) -> Bool {
  claim if (old self).game(letter) returns before {
    result
      == (before.attempt.row.is_whole()
        or line.attempt.turns[move_count].before.has_tape_of(before.attempt.row))
  }

  claim result or self == old self

  // The game is exactly what the line's earlier moves make of the dealt row.
  claim if result and @game(letter) returns taken {
    taken.attempt.is_run_of(letter.shred().start(), line.score.finish.moves[..move_count])
      and taken.attempt.row == line.attempt.turns[move_count].before
      and taken.hint_count == line.score.finish.hint_count
      and not taken.is_hinted
  }

  // No tape is lost unless this letter had been mended.
  claim if (old self).game(letter) returns before and not before.attempt.row.is_whole() {
    @keeps_tape_of(old self)
  }

  // The best finish stays, and so does every other letter, in the same order.
  claim @entry(letter).fewest_moves == old @entry(letter).fewest_moves
  spec others = old @entries.filter(entry => entry.code != link.encode(letter))
  claim if result { @entries == [@entry(letter)] + others }

  game = Game.taken_over(letter, line, move_count)
  _ = @try_again(letter)

  // A mended game has made way for the dealt row, which has no tape to lose.
  prove if (old self).game(letter) returns before and before.attempt.row.is_whole() {
    @entry(letter).moves.is_empty()
  }

  prove if @entry(letter).moves.is_empty() and @game(letter) returns dealt {
    dealt.attempt.turns.is_empty() and dealt.attempt.row == game.attempt.start
  }

  prove game.attempt.row.has_tape_of(game.attempt.start)

  @record(game)
}

// See Memory.merged. The letters whose changes weren't saved come first.
pub fn Journal.merged(seen: Journal, held: Journal, stored: Journal, gone: [Text]) -> Journal {
  // Each game that another tab saved is still there.
  claim every entry in stored.entries {
    if entry == stored.entry_at(entry.code)
        and entry != seen.entry_at(entry.code)
        and not seen.entries.has(entry) {
      result.entries.any(kept => Entry { ..kept, fewest_moves: entry.fewest_moves } == entry)
    }
  }

  unsaved = held.entries.filter(entry => not seen.entries.has(entry) and not gone.has(entry.code))
  others = stored.entries.filter(entry => {
    is_thrown_away = seen.entries.has(entry) and held.entries.all(kept => kept.code != entry.code)
    not is_thrown_away and unsaved.all(changed => changed.code != entry.code)
  })

  Journal {
    entries: unsaved.map(entry => {
      Entry.merged(seen.entry_at(entry.code), entry, stored.entry_at(entry.code))
    }) + others,
  }
}

// If both tabs changed a game, the one that was saved is kept, with the better best finish.
fn Entry.merged(seen: Entry, held: Entry, stored: Entry) -> Entry {
  if stored == seen { return held }
  Entry {
    ..stored,
    fewest_moves: [held.fewest_moves, stored.fewest_moves].filter_map(n => n).min(),
  }
}

spec fn Journal.has(self, letter: Letter) -> Bool {
  @entries.any(entry => entry.code == link.encode(letter))
}

spec fn Journal.keeps_letters_of(self, earlier: Journal) -> Bool {
  every letter: Letter {
    if earlier.has(letter) { @has(letter) }
  }
}

spec fn Journal.keeps_tape_of(self, earlier: Journal) -> Bool {
  every letter: Letter {
    if @has(letter) and earlier.game(letter) returns before and @game(letter) returns after {
      after.attempt.row.has_tape_of(before.attempt.row)
    }
  }
}

// This letter's moves and hints are gone, and nothing else is.
spec fn Journal.is_started_over(self, letter: Letter, earlier: Journal) -> Bool {
  code = link.encode(letter)
  @entries == earlier.entries.map(entry => {
    if entry.code == code { Entry { code, fewest_moves: entry.fewest_moves } } else { entry }
  })
}

// What's written to the browser's storage reads back as the same journal.
pub proof fn survives_storage(journal: Journal) {
  claim json.try_decode<Journal>(json.encode(journal)) == journal
}
