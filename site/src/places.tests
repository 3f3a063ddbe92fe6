import ./cases { aunt_beas_letter, four_moves, result_by }

table Mark    | text: Str {
  stop        | "."
  comma       | ","
  semicolon   | ";"
  colon       | ":"
  exclamation | "!"
  question    | "?"
  parenthesis | ")"
  bracket     | "]"
}

fn place_of(address: Str) -> Place { place_at(address.trim_prefix("#")) }

// The letter is shredded as Aunt Bea's is, so that the result is true of it.
fn addresses_for(written: Letter) -> List<Text> {
  letter = Letter { ..written, level: aunt_beas_letter.level, seed: aunt_beas_letter.seed }
  [
    "{address_of(written)}",
    "{address_of_scoreboard(written)}",
    "{address_of_result(Report { ..result_by("Cy", four_moves), letter })}",
  ]
}

fn is_damaged(address: Str) -> Bool { place_of(address) is :damaged_link | :damaged_result }

test "no punctuation at the end of a link changes where it leads" (
  letter: Letter,
  marks: List<Mark>,
) {
  for address in addresses_for(letter) {
    expect not is_damaged(address)
    expect place_of(address + marks.map(mark => mark.text).join("")) == place_of(address)
  }
}

test "any other character at the end damages a link, and so does punctuation anywhere else" {
  for address in addresses_for(aunt_beas_letter) {
    for byte in u8(0)..128 {
      ending = "{Char(byte)}"
      if Mark.all.any(mark => mark.text == ending) { continue }
      expect ["{ending}", ".{ending}", "{ending}."].all(run => is_damaged(address + run))
    }

    for at in 1..address.size {
      (before, after) = (address.first_bytes(at), address.last_bytes(address.size - at))
      expect is_damaged("{before}.{after}") and is_damaged("{before}.")
    }
  }
}

test "punctuation is only ignored after a code" {
  expect ["#.", "#write.", "#mailbag!", "#letter=.", "#result=)"].all(is_damaged)
}
