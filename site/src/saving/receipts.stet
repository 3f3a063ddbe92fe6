// A browser has no lock on its storage, so of two tabs that write one key at once, only one is
// heard. Opening a link therefore leaves the journal and the scorebook alone, and stores a receipt
// under a key of its own. That stays until its result is removed or its letter is thrown away.
import /site/src/letters/letter { Letter }
import /site/src/letters/link
import /site/src/results/report { Report }
import /site/src/results/scorecard { Scorecard }

const key_prefix = "riffle.receipt."

// Your own finish is in the scorebook, and its receipt only gives it its turn among the results.
pub type Item = letter | result(code: Text) | your_finish

pub data Receipt { letter_code: Text, item: Item }

pub fn Receipt.key(self) -> Text {
  suffix: Text = match @item {
    :letter => ""
    :result(code) => ".result.{code}"
    :your_finish => ".finish"
  }

  "{key_prefix}{@letter_code}{suffix}"
}

pub fn Receipt.at(key: Str) -> Receipt? {
  (letter_code, suffix) = (try key.strip_prefix(key_prefix)).cut('.')
  item: Item = match suffix {
    none => :letter
    some("finish") => :your_finish
    some(rest) => :result(try rest.strip_prefix("result."))
  }

  Receipt { letter_code, item }
}

fn Receipt.result_for(self, letter_code: Str) -> Report? {
  if @letter_code == letter_code and @item is :result(code) { report.decode(code) } else { none }
}

// A later receipt has a higher turn. Those that came together may have the same one.
pub data Receipts { turns: Map<Receipt, Int> = Map() }

pub fn Receipts.add(edit self, letter: Letter, take item: Item) {
  @turns[Receipt { letter_code: link.encode(letter), item }] = (@turns.values().max() else 0) + 1
}

fn Receipts.in_order(self) -> List<Receipt> {
  @turns.keys().sorted_by(receipt => @turns.get(receipt) else 0)
}

// The latest comes first.
pub fn Receipts.letter_codes(self) -> List<Text> {
  letters = @in_order().filter(receipt => receipt.item == :letter)
  letters.reversed().map(receipt => receipt.letter_code)
}

pub fn Receipts.has_letter(self, letter_code: Str) -> Bool {
  @turns.has(Receipt { letter_code, item: :letter })
}

// The letter's card from the scorebook, with the results that were opened for it.
pub fn Receipts.entered_on(self, take card: Scorecard, letter: Letter) -> Scorecard {
  code = link.encode(letter)
  for receipt in @in_order() {
    if receipt.result_for(code) is some(sent) { card.receive(sent.name, sent.finish) }
    if receipt == Receipt { letter_code: code, item: :your_finish } { card.put_yours_last() }
  }

  card
}

pub fn Receipts.remove_result(edit self, letter: Letter, name: Str) {
  code = link.encode(letter)
  @turns.retain((receipt, _) => not (receipt.result_for(code) is some(sent) and sent.name == name))
}

pub fn Receipts.forget(edit self, letter: Letter) {
  code = link.encode(letter)
  @turns.retain((receipt, _) => receipt.letter_code != code)
}

// See Memory.merged. Removing a key takes no room, so only new turns can be unsaved.
pub fn Receipts.merged(seen: Receipts, held: Receipts, stored: Receipts, gone: [Text]) -> Receipts {
  var turns = copy stored.turns
  for receipt, turn in held.turns {
    if stored.turns.get(receipt) == seen.turns.get(receipt) and not gone.has(receipt.letter_code) {
      turns[receipt] = turn
    }
  }

  Receipts { turns }
}

test "a receipt comes back from its key" (letter: Letter, other: Letter) {
  item = each(Item.letter, :result(link.encode(other)), :your_finish)
  receipt = Receipt { letter_code: link.encode(letter), item }
  expect Receipt.at(receipt.key()) == receipt
}
