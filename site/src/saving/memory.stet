// All that the browser remembers about letters.
import /site/src/letters/letter { Letter }
import /site/src/letters/link
import /site/src/letters/mailbag { mailbag }
import /site/src/results/report { Report }
import /site/src/results/scorecard { Scorecard }
import ./journal { Journal }
import ./receipts { Receipts }
import ./scorebook { Scorebook }

pub data Memory {
  journal: Journal = Journal(),
  scores: Scorebook = Scorebook(),
  receipts: Receipts = Receipts {},
}

// The letter that was opened or played last comes first. Those that were saved before there were
// receipts may be only in the journal.
fn Memory.codes(self) -> List<Text> {
  @receipts.letter_codes() + @journal.codes().filter(code => not @receipts.has_letter(code))
}

fn Memory.card(self, letter: Letter) -> Scorecard {
  @receipts.entered_on(@scores.card(letter), letter)
}

pub fn Memory.bring_forward(edit self, letter: Letter) {
  if @codes().first() != link.encode(letter) { @receipts.add(letter, :letter) }
}

pub fn Memory.receive(edit self, sent: Report) {
  @bring_forward(sent.letter)
  if not @card(sent.letter).has_as_good(sent.name, sent.finish) {
    @receipts.add(sent.letter, :result(report.encode(sent)))
  }
}

// A new line of your own takes its turn after the results that have come so far.
pub fn Memory.change_your_line<R: Owned>(
  edit self,
  letter: Letter,
  change: pure fn(edit Scorecard) -> R,
) -> R {
  before = @scores.card(letter).scores
  answer = change(edit @scores.card_to_change(letter))
  if @scores.card(letter).scores != before { @receipts.add(letter, :your_finish) }
  answer
}

// Reading a code takes time, so this reads no more of them than it needs.
pub fn Memory.latest_from_friends(self, count: Size) -> List<Letter> {
  spec all = @codes().filter_map(code => friends_letter(code))
  claim result == all[..min(count, all.size)]

  var letters = List<Letter>()
  for code in @codes() {
    if letters.size == count { break }
    if friends_letter(code) is some(letter) { letters.push(letter) }
  }

  letters
}

fn friends_letter(code: Str) -> Letter? {
  letter = try link.decode(code)
  if mailbag.has(letter) { none } else { letter }
}

// This tab had `seen` one memory in storage, and `held` is that with its unsaved changes. Storage
// now has `stored`. This adds those changes to it, wherever they undo nothing that another tab did.
pub fn Memory.merged(seen: Memory, held: Memory, stored: Memory) -> Memory {
  claim if held == seen { result == stored }
  claim if stored == seen { result == held }

  if held == seen { return stored }
  if stored == seen { return held }
  kept = Set.of(stored.codes())
  gone = seen.codes().filter(code => not kept.has(code))
  Memory {
    journal: Journal.merged(seen.journal, held.journal, stored.journal, gone),
    scores: Scorebook.merged(seen.scores, held.scores, stored.scores, gone),
    receipts: Receipts.merged(seen.receipts, held.receipts, stored.receipts, gone),
  }
}

// Every letter is listed as a friend's, apart from the mailbag's own.
pub proof fn knows_friends_letters(letter: Letter) {
  claim friends_letter(link.encode(letter)) == if mailbag.has(letter) { none } else { some(letter) }

  link.comes_back(letter)
}
