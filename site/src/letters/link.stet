// A letter travels inside its link, so there's no server. The code is the seed, followed by the
// paper, the level, the sender's size, the sender, the note and a checksum.
import codec
import crc
import random
import ./letter { Letter, Level, Note, Paper, Sender }

const seed_size = 4
const checksum_size = 4

pub fn encode(letter: Letter) -> Text { sealed(body_of(letter), letter.seed) }

// Gives none for a code that was cut short or altered on its way.
pub fn decode(code: Str) -> Letter? {
  claim never panics

  (body, seed) = try unsealed(code)
  letter_in(body, seed)
}

// A link brings back the letter that was written.
pub proof fn comes_back(letter: Letter) {
  claim decode(encode(letter)) == letter

  body_comes_back(letter)
  unseals(body_of(letter), letter.seed)
}

pub proof fn body_comes_back(letter: Letter) {
  claim letter_in(body_of(letter), letter.seed) == letter
}

// Games are saved under their codes, so two letters mustn't share one.
pub proof fn codes_differ(one: Letter, other: Letter) {
  claim if encode(one) == encode(other) { one == other }

  // Each of them is what that code brings back.
  comes_back(one)
  comes_back(other)
}

pub fn body_of(letter: Letter) -> List<u8> {
  var body: List<u8> = [u8(Int(letter.paper)), u8(Int(letter.level)), u8(letter.sender.size)]
  body.extend(letter.sender)
  body.extend(letter.note)
  body
}

pub fn letter_in(body: [u8], seed: u32) -> Letter? {
  [paper, level, sender_size, ..] = body else return none
  words = body[3..]
  if sender_size > words.size { return none }
  Letter {
    note: try Note.of(try words[sender_size..].utf8()),
    sender: try Sender.of(try words[..sender_size].utf8()),
    paper: try Paper.all.get(paper),
    level: try Level.all.get(level),
    seed,
  }
}

// A result's body is sealed in the same way.
pub fn sealed(body: [u8], seed: u32) -> Text {
  var code = List<u8>()
  code.put_be32(seed)
  code.extend(veiled(with_checksum(body), seed))
  codec.base64_url(code)
}

pub fn unsealed(code: Str) -> (List<u8>, u32)? {
  bytes = try codec.from_base64_exact(code, codec.base64_url_safe)
  seed = try bytes.be32(0)
  (try without_checksum(veiled(bytes[seed_size..], seed)), seed)
}

pub proof fn unseals(body: List<u8>, seed: u32) {
  claim unsealed(sealed(body, seed)) == some((body, seed))

  checked = with_checksum(body)
  hidden = veiled(checked, seed)
  prove without_checksum(checked) == body
  prove veiled(hidden, seed) == checked
}

fn with_checksum(take bytes: List<u8>) -> List<u8> {
  bytes.put_be32(crc.crc32(0, bytes))
  bytes
}

fn without_checksum(bytes: [u8]) -> List<u8>? {
  size = bytes.size - checksum_size
  if size < 0 or bytes.be32(size) != crc.crc32(0, bytes[..size]) { return none }
  bytes[..size]
}

// This only keeps the note from being read at a glance, and isn't encryption. Doing it twice gives
// back the same bytes.
fn veiled(bytes: [u8], seed: u32) -> List<u8> {
  mask = noise(bytes.size, seed)
  List.filled_by(bytes.size, i => bytes[i] ^ mask[i])
}

fn noise(size: Size, seed: u32) -> List<u8> {
  var rng = random.new(seed)
  List.filled_by(size, _ => u8(rng.below(256)))
}
