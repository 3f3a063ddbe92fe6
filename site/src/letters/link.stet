// A letter travels inside its link, so there's no server. The code is the seed, followed by the
// paper, the level, the sender's size, the sender, the note and a checksum.
import codec
import crc
import random
import ./letter { Letter, Level, Note, Paper, Sender }

const seed_size = 4
const checksum_size = 4

pub fn encode(letter: Letter) -> Text {
  var body: List<u8> = [u8(Int(letter.paper)), u8(Int(letter.level)), u8(letter.sender.size)]
  body.extend(letter.sender)
  body.extend(letter.note)
  body.put_be32(crc.crc32(0, body))

  var code = List<u8>()
  code.put_be32(letter.seed)
  code.extend(veiled(body, letter.seed))
  codec.base64_url(code)
}

// Gives none for a code that was cut short or altered on its way.
pub fn decode(code: Str) -> Letter? {
  bytes = try codec.from_base64_exact(code, codec.base64_url_safe)
  seed = try bytes.be32(0)
  body = try without_checksum(veiled(bytes[seed_size..], seed))
  [paper, level, sender_size, ..] = body else return none
  words = body[3..]
  if sender_size > words.size { return none }
  Letter {
    note: try Note.of(try words[sender_size..].utf8()),
    sender: try Sender.of(try words[..sender_size].utf8()),
    paper: try Paper.all.get(paper),
    level: try Level.all.get(level),
    seed,
  }
}

fn without_checksum(bytes: [u8]) -> List<u8>? {
  size = bytes.size - checksum_size
  if size < 0 or bytes.be32(size) != crc.crc32(0, bytes[..size]) { return none }
  bytes[..size]
}

// This only keeps the note from being read at a glance, and isn't encryption. Doing it twice gives
// back the same bytes.
fn veiled(bytes: [u8], seed: u32) -> List<u8> {
  var rng = random.new(seed)
  bytes.map(byte => byte ^ u8(rng.below(256)))
}
