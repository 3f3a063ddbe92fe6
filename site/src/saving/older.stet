// What Memory does for saves that earlier versions of the page wrote. Such a version may still be
// open in another tab, so these can turn up at any time, and can't be converted once and for all.
part of memory

// Before there were results, a finish was saved only in the journal. This puts it on the scorecard.
// The same rescues a finish whose game was saved when there was no room for its scorecard.
pub fn Memory.adopt_older_finish(edit self, letter: Letter, puzzle: Puzzle) {
  entry = @journal.entry(letter)
  if entry.fewest_moves is none { return }
  attempt = puzzle.resumed(entry.moves)
  @change_your_line(letter, card => card.adopt_older_finish(attempt, entry.hint_count))
}

// Before there were receipts, the journal was the mailbag. Its order still stands for any letter
// that has no receipt.
fn Memory.older_codes(self) -> List<Text> {
  @journal.codes().filter(code => not @receipts.has_letter(code))
}

// Before there were receipts, a friend's result was saved in the scorebook.
fn Memory.remove_older_result(edit self, letter: Letter, name: Str) {
  @scores.card_to_change(letter).remove(name)
}
