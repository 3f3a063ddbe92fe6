// All that the browser remembers about letters, and the rule for each change to it. The mailbag's
// order and a letter's scorecard each draw on two of its parts, so they're read from here too.
import /site/src/letters/built_in { built_in_letters }
import /site/src/letters/letter { Letter }
import /site/src/letters/link
import /site/src/play/game { Game }
import /site/src/results/report { Report }
import /site/src/results/scorecard { Line, Scorecard }
import /site/src/rules/puzzle { Puzzle }
import ./journal { Journal }
import ./receipts { Receipt, Receipts }
import ./scorebook { Scorebook }

part older

pub type Memory {
  pub readonly journal: Journal,
  pub readonly scores: Scorebook,
  pub readonly receipts: Receipts,
}

pub fn Memory.new(
  take journal: Journal = Journal(),
  take scores: Scorebook = Scorebook(),
  take receipts: Receipts = Receipts(),
) -> Memory {
  Memory { journal, scores, receipts }
}

// The letter that was opened or played last comes first.
fn Memory.codes(self) -> List<Text> { @receipts.letter_codes() + @older_codes() }

pub fn Memory.card(self, letter: Letter) -> Scorecard {
  @receipts.entered_on(@scores.partial_card(letter), letter)
}

// Puts the letter first, as opening it does.
pub fn Memory.bring_forward(edit self, letter: Letter) {
  spec own_code = link.encode(letter)
  claim @only_adds_receipts_to(old self)
  claim if @codes() returns now { now.first() == own_code }
  claim if @codes() returns now and (old self).codes() returns before {
    now.filter(code => code != own_code) == before.filter(code => code != own_code)
  }

  if @codes().first() == link.encode(letter) { return }
  @receipts.add(letter, :letter)
  proof keeps_others_in_order(old self, self, own_code)
}

pub fn Memory.receive(edit self, sent: Report) {
  claim @only_adds_receipts_to(old self)
  claim if @card(sent.letter) returns card { card.has_as_good(sent.name, sent.finish) }

  proof report.comes_back(sent)
  @bring_forward(sent.letter)
  if not @card(sent.letter).has_as_good(sent.name, sent.finish) {
    @receipts.add(sent.letter, :result(report.encode(sent)))
    spec added = Receipt {
      letter_code: link.encode(sent.letter),
      item: :result(report.encode(sent)),
    }

    prove @receipts.turns.has(added) and added.result_for(link.encode(sent.letter)) == sent
  }
}

// So there's nothing for two tabs to save over, or for one to take from the other.
spec fn Memory.only_adds_receipts_to(self, earlier: Memory) -> Bool {
  @journal == earlier.journal
    and @scores == earlier.scores
    and every receipt, _ in earlier.receipts.turns { @receipts.turns.has(receipt) }
}

// Gives false if the saved game has tape that this one lacks.
pub fn Memory.record(edit self, game: Game) -> Bool {
  if not @journal.record(game) { return false }
  @bring_forward(game.letter)
  true
}

pub fn Memory.record_hints(edit self, game: Game) {
  if @journal.record_hints(game) { @bring_forward(game.letter) }
}

// Gives whether it was a first try.
pub fn Memory.finish(edit self, game: Game) -> Bool {
  @change_your_line(game.letter, card => card.finish(game.attempt.moves(), game.hint_count))
}

pub fn Memory.start_over(edit self, letter: Letter) {
  @journal.start_over(letter)
  @scores.card_to_change(letter).start_over()
}

pub fn Memory.try_again(edit self, letter: Letter) {
  if @journal.try_again(letter) { @scores.card_to_change(letter).start_over() }
}

// Gives false, and leaves the saved game alone, if that's under way and would lose tape.
pub fn Memory.take_over(edit self, letter: Letter, line: Line, move_count: Int) -> Bool {
  if not @journal.take_over(letter, line, move_count) { return false }
  @scores.card_to_change(letter).start_over()
  @bring_forward(letter)
  true
}

pub fn Memory.give_away(edit self, letter: Letter) { @scores.card_to_change(letter).give_away() }

pub fn Memory.remove_result(edit self, letter: Letter, name: Str) {
  @remove_older_result(letter, name)
  @receipts.remove_result(letter, name)
}

pub fn Memory.forget(edit self, letter: Letter) {
  @scores.forget(letter)
  @journal.forget(letter)
  @receipts.forget(letter)
}

// A new line of your own takes its turn after the results that have come so far.
fn Memory.change_your_line<R: Owned>(
  edit self,
  letter: Letter,
  change: pure fn(edit Scorecard) -> R,
) -> R {
  before = @scores.partial_card(letter).scores
  answer = change(edit @scores.card_to_change(letter))
  if @scores.partial_card(letter).scores != before { @receipts.add(letter, :your_finish) }
  answer
}

// Reading a code takes time, so this reads no more of them than it needs.
pub fn Memory.latest_from_friends(self, count: Size) -> List<Letter> {
  spec all = @codes().filter_map(code => friends_letter(code))
  claim result == all[..min(count, all.size)]

  var letters = List<Letter>()
  for code in @codes() {
    if letters.size == count { break }
    if friends_letter(code) is some(letter) { letters.push(letter) }
  }

  letters
}

fn friends_letter(code: Str) -> Letter? {
  letter = try link.decode(code)
  if built_in_letters.has(letter) { none } else { letter }
}

// Just the keys that have to be written, so that another tab's saves to the rest still stand.
pub data Changes {
  journal: Journal?,
  scores: Scorebook?,
  removed: List<Receipt>,
  turns: List<(Receipt, Int)>,
}

pub fn Memory.changes_since(self, seen: Memory) -> Changes {
  var removed = List<Receipt>(), turns = List<(Receipt, Int)>()
  for receipt, _ in seen.receipts.turns {
    if not @receipts.turns.has(receipt) { removed.push(receipt) }
  }

  for receipt, turn in @receipts.turns {
    if seen.receipts.turns.get(receipt) != turn { turns.push((receipt, turn)) }
  }

  Changes {
    journal: if @journal == seen.journal { none } else { @journal },
    scores: if @scores == seen.scores { none } else { @scores },
    removed,
    turns,
  }
}

// This tab had `seen` one memory in storage, and `held` is that with its unsaved changes. Storage
// now has `stored`. This adds those changes to it, wherever they undo nothing that another tab did.
pub fn Memory.merged(seen: Memory, held: Memory, stored: Memory) -> Memory {
  claim if held == seen { result == stored }
  claim if stored == seen { result == held }

  if held == seen { return stored }
  if stored == seen { return held }
  kept = Set.of(stored.codes())
  gone = seen.codes().filter(code => not kept.has(code))
  Memory {
    journal: Journal.merged(seen.journal, held.journal, stored.journal, gone),
    scores: Scorebook.merged(seen.scores, held.scores, stored.scores, gone),
    receipts: Receipts.merged(seen.receipts, held.receipts, stored.receipts, gone),
  }
}

// Every letter is listed as a friend's, apart from the built-in ones.
pub proof fn knows_friends_letters(letter: Letter) {
  claim friends_letter(link.encode(letter))
    == if built_in_letters.has(letter) { none } else { some(letter) }

  link.comes_back(letter)
}

proof fn keeps_others_in_order(earlier: Memory, later: Memory, own_code: Text) {
  spec earlier_opened = receipts.letter_codes_in(earlier.receipts.turns.keys())
  spec later_opened = receipts.letter_codes_in(later.receipts.turns.keys())

  require later.journal == earlier.journal
  require later_opened == [own_code] + earlier_opened.filter(code => code != own_code)
  require every code: Text {
    code == own_code or later.receipts.has_letter(code) == earlier.receipts.has_letter(code)
  }

  claim if later.codes() returns now and earlier.codes() returns before {
    now.filter(code => code != own_code) == before.filter(code => code != own_code)
  }

  // Each of the list's two parts has its other letters as they were.
  prove later_opened.filter(code => code != own_code)
    == earlier_opened.filter(code => code != own_code)
  if earlier.journal.codes() returns saved {
    leaves_out_the_same(saved, earlier.receipts, later.receipts, own_code)
  }
}

proof fn leaves_out_the_same(codes: [Text], earlier: Receipts, later: Receipts, own_code: Text) {
  require every code: Text {
    code == own_code or later.has_letter(code) == earlier.has_letter(code)
  }

  claim codes.filter(code => not later.has_letter(code)).filter(code => code != own_code)
    == codes.filter(code => not earlier.has_letter(code)).filter(code => code != own_code)

  if codes.size > 0 {
    leaves_out_the_same(codes[..codes.size - 1], earlier, later, own_code)
  }
}
