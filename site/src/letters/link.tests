fn sample() -> Letter {
  Letter {
    note: "Tea at four? ☕\nBring cake.",
    sender: "Zoë",
    paper: :night,
    level: :tricky,
    seed: 7,
  }
}

test "a letter comes back from its code" (letter: Letter) {
  expect decode(encode(letter)) == letter
}

test "the longest letter comes back from its code" {
  letter = Letter { ..sample(), note: "🙂".repeat(240), sender: "🙂".repeat(30) }
  expect decode(encode(letter)) == letter
}

test "a code that has been sent can still be read" {
  expect decode("AAAAB7BG0qGSHKROAkeq2oTBFeA0BRcCyT4_Tf1SY_lLWnVCuZnF6jje3w") == sample()
}

test "a code that's cut short is refused" {
  code = encode(sample())
  for size in 0..code.size { expect decode(code.first_bytes(size)) is none }
}

test "a code with one wrong character is refused" {
  code = encode(sample())
  for at in 0..code.size {
    var altered: List<u8> = copy code.bytes
    altered[at] = if altered[at] == 'A' { 'B' } else { 'A' }
    expect decode(altered.utf8_lossy()) is none
  }
}

test "any text can be tried as a code" (code: Text) { _ = decode(code) }
