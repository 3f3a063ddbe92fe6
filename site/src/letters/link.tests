fn sample() -> Letter {
  Letter {
    note: "Tea at four? ☕\nBring cake.",
    sender: "Zoë",
    paper: :night,
    level: :tricky,
    seed: 7,
  }
}

test "a letter comes back from its code" (letter: Letter) {
  expect decode(encode(letter)) == letter
}

test "the longest letter comes back from its code" {
  letter = Letter { ..sample(), note: "🙂".repeat(240), sender: "🙂".repeat(30) }
  expect decode(encode(letter)) == letter
}

test "a code that has been sent can still be read" {
  expect decode("AAAAB7BG0qGSHKROAkeq2oTBFeA0BRcCyT4_Tf1SY_lLWnVCuZnF6jje3w") == sample()
}

test "a code that's cut short is refused" {
  code = encode(sample())
  for size in 0..code.size { expect decode(code.first_bytes(size)) is none }
}

test "a code with one wrong character is refused" {
  code = encode(sample())
  for at in 0..code.size {
    var altered: List<u8> = copy code.bytes
    altered[at] = if altered[at] == 'A' { 'B' } else { 'A' }
    expect decode(altered.utf8_lossy()) is none
  }
}

// Anyone can work out a checksum, so the rest of a code can't be trusted either.
fn forged(body: [u8]) -> Text {
  codec.base64_url(concat([[0, 0, 0, 7], veiled(with_checksum(body), 7)]))
}

test "a code with a good checksum is still refused if it doesn't hold a letter" {
  expect decode(forged([3, 3, 1, 'A', 'B']))
    == Letter { note: "B", sender: "A", paper: :night, level: :fiendish, seed: 7 }
  bodies: List<List<u8>> = [
    [3, 3],
    [4, 3, 1, 'A', 'B'],
    [3, 4, 1, 'A', 'B'],
    [3, 3, 3, 'A', 'B'],
    [3, 3, 1, 'A', ' '],
    [3, 3, 1, 'A', 0xff],
    concat([[3, 3, 1], "éB"]),
    concat([[3, 3, 31], "A".repeat(32)]),
    concat([[3, 3, 0], "B".repeat(241)]),
  ]
  for body in bodies { expect decode(forged(body)) is none }
}

test "any text can be tried as a code" (code: Text) { _ = decode(code) }
