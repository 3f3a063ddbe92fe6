import ./link

// Spaces, zero-width spaces and joiners, marks of direction, fillers, selectors and a tag.
const unseen: List<Char> = [
  ' ', '\t', '\n', '\u{a0}', '\u{2003}', '\u{3000}', '\u{ad}', '\u{34f}', '\u{61c}', '\u{180e}',
  '\u{200b}', '\u{200c}', '\u{200d}', '\u{200e}', '\u{200f}', '\u{202e}', '\u{2060}', '\u{2063}',
  '\u{2066}', '\u{3164}', '\u{fe0f}', '\u{feff}', '\u{e0067}',
]

type Picks = List<u8> where it.size <= 4

fn unseen_text(picks: [u8]) -> Text { picks.map(pick => "{unseen[pick % unseen.size]}").join("") }

test "a note with nothing to see is treated as an empty one, however long it is" (picks: List<u8>) {
  empty = Draft { seed: 0 }
  draft = Draft { ..empty, note: unseen_text(picks).repeat(each(1, 241)) }
  expect draft.finished() is none and draft.problem() == "Write a few words first."
  expect draft.preview() == empty.preview()
}

test "one visible character is enough, and those around it are kept" (before: Picks, after: Picks) {
  note = unseen_text(before) + each(".", "א", "好", "🙂") + unseen_text(after)
  expect Draft { note, seed: 0 }.finished()?.note == unicode.trim(note)
}

test "a link with nothing to see in it can still be read" (before: Picks, after: Picks) {
  note = Note.of("{unseen_text(before)}\u{200b}{unseen_text(after)}") else panic("it's refused")
  letter = Draft { seed: 0 }.with_words(note, "")
  expect link.decode(link.encode(letter)) == letter
}
