// Which letters and results have been opened, and in what order.
//
// A browser has no lock on its storage, so of two tabs that write one key at once, only one is
// heard. Opening a link therefore leaves the journal and the scorebook alone, and stores a receipt
// under a key of its own. That stays until its result is removed or its letter is thrown away.
import /site/src/letters/letter { Letter }
import /site/src/letters/link
import /site/src/results/report { Report }
import /site/src/results/scorecard { Scorecard }

const key_prefix = "riffle.receipt."

// Your own finish is in the scorebook, and its receipt only gives it its turn among the results.
pub type Item = letter | result(code: Text) | your_finish

pub data Receipt { letter_code: Text, item: Item }

pub fn Receipt.key(self) -> Text {
  suffix: Text = match @item {
    :letter => ""
    :result(code) => ".result.{code}"
    :your_finish => ".finish"
  }

  "{key_prefix}{@letter_code}{suffix}"
}

pub fn Receipt.at(key: Str) -> Receipt? {
  (letter_code, suffix) = (try key.strip_prefix(key_prefix)).cut('.')
  item: Item = match suffix {
    none => :letter
    some("finish") => :your_finish
    some(rest) => :result(try rest.strip_prefix("result."))
  }

  Receipt { letter_code, item }
}

pub fn Receipt.result_for(self, letter_code: Str) -> Report? {
  if @letter_code == letter_code and @item is :result(code) { report.decode(code) } else { none }
}

// They're in the order that they came. Each is stored with its turn, which is one more than the
// highest that its tab knew of, so those that came together may have the same one.
pub type Receipts { pub readonly turns: Map<Receipt, Int> = Map() }

pub fn Receipts.new(turns: Map<Receipt, Int> = Map()) -> Receipts {
  claim result.turns == turns

  in_order = turns.map((receipt, turn) => (copy receipt, turn)).sorted_by(it => it.1)
  Receipts { turns: Map.of(in_order, it => copy it) }
}

pub fn Receipts.add(edit self, letter: Letter, item: Item) {
  spec code = link.encode(letter)
  claim every receipt: Receipt {
    @turns.has(receipt)
      == (old @turns.has(receipt) or receipt == Receipt { letter_code: code, item })
  }

  claim if item == :letter {
    letter_codes_in(@turns.keys())
      == [code] + letter_codes_in(old @turns.keys()).filter(other => other != code)
  }

  added = Receipt { letter_code: link.encode(letter), item }
  turn = (@turns.values().max() else 0) + 1
  @turns.retain((receipt, _) => receipt != added)
  spec others = @turns.keys()
  prove others == (old @turns.keys()).filter(receipt => receipt != added)
  @turns[added] = turn
  prove @turns.keys() == others + [added]
  prove if item == :letter {
    letter_codes_in(others + [added]) == [code] + letter_codes_in(others)
  }

  prove if item == :letter {
    others == (old @turns.keys()).filter(
      receipt => receipt != Receipt { letter_code: code, item: :letter }
    )
  }

  proof leaves_out_its_code(old @turns.keys(), code)
}

// The latest comes first.
pub fn Receipts.letter_codes(self) -> List<Text> {
  claim result == letter_codes_in(@turns.keys())

  letters = @turns.keys().filter(receipt => receipt.item == :letter)
  letters.map(receipt => receipt.letter_code).reversed()
}

pub spec fn letter_codes_in(receipts: [Receipt]) -> [Text] {
  receipts.filter(receipt => receipt.item == :letter).map(receipt => receipt.letter_code).reversed()
}

proof fn leaves_out_its_code(receipts: [Receipt], code: Text) {
  claim letter_codes_in(
    receipts.filter(receipt => receipt != Receipt { letter_code: code, item: :letter })
  ) == letter_codes_in(receipts).filter(other => other != code)

  if receipts.size > 0 { leaves_out_its_code(receipts[..receipts.size - 1], code) }
}

pub fn Receipts.has_letter(self, letter_code: Str) -> Bool {
  @turns.has(Receipt { letter_code, item: :letter })
}

// The letter's partial card from the scorebook, with the results that were opened for it.
pub fn Receipts.entered_on(self, take card: Scorecard, letter: Letter) -> Scorecard {
  // Every result is there, unless its name has one that's as good.
  claim result.keeps_scores_of(old card)
  claim every receipt, _ in @turns {
    if receipt.result_for(link.encode(letter)) is some(sent) {
      result.has_as_good(sent.name, sent.finish)
    }
  }

  claim result.is_revealed == old card.is_revealed
    and result.is_on_first_try() == old card.is_on_first_try()

  code = link.encode(letter)
  receipts = @turns.keys()
  for at, receipt in receipts {
    invariant card.keeps_scores_of(old card)
    invariant every earlier in receipts[..at] {
      if earlier.result_for(code) is some(sent) { card.has_as_good(sent.name, sent.finish) }
    }

    if receipt.result_for(code) is some(sent) { card.receive(sent.name, sent.finish) }
    if receipt == Receipt { letter_code: code, item: :your_finish } { card.put_yours_last() }
  }

  card
}

pub fn Receipts.remove_result(edit self, letter: Letter, name: Str) {
  claim every receipt: Receipt {
    @turns.get(receipt)
      == if receipt.result_for(link.encode(letter)) is some(sent) and sent.name == name {
        none
      } else {
        old @turns.get(receipt)
      }
  }

  code = link.encode(letter)
  @turns.retain((receipt, _) => not (receipt.result_for(code) is some(sent) and sent.name == name))
}

pub fn Receipts.forget(edit self, letter: Letter) {
  claim every receipt: Receipt {
    @turns.get(receipt)
      == if receipt.letter_code == link.encode(letter) { none } else { old @turns.get(receipt) }
  }

  code = link.encode(letter)
  @turns.retain((receipt, _) => receipt.letter_code != code)
}

// See Memory.merged. Removing a key takes no room, so only new turns can be unsaved.
pub fn Receipts.merged(seen: Receipts, held: Receipts, stored: Receipts, gone: [Text]) -> Receipts {
  claim every receipt, _ in stored.turns { result.turns.has(receipt) }

  var turns = copy stored.turns
  for receipt, turn in held.turns {
    if stored.turns.get(receipt) == seen.turns.get(receipt) and not gone.has(receipt.letter_code) {
      turns[receipt] = turn
    }
  }

  Receipts(turns: turns)
}

// These are saved, and `stet accept` doesn't watch over them.
expect Receipt { letter_code: "L", item: :letter }.key() == "riffle.receipt.L"
expect Receipt { letter_code: "L", item: :result("R") }.key() == "riffle.receipt.L.result.R"
expect Receipt { letter_code: "L", item: :your_finish }.key() == "riffle.receipt.L.finish"

test "a receipt comes back from its key" (letter: Letter, other: Letter) {
  item = each(Item.letter, :result(link.encode(other)), :your_finish)
  receipt = Receipt { letter_code: link.encode(letter), item }
  expect Receipt.at(receipt.key()) == receipt
}
