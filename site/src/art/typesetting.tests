import /site/src/letters/letter { Note }

fn width_of(text: Str) -> F64 { F64(text.char_count()) * 0.5 }

fn fitted(note: Str) -> Block { fit(note, 1000.0, 400.0, text => width_of(text)) }

fn texts(block: Block) -> List<Text> { block.lines.map(line => line.text) }

test "a short note is written large" {
  expect fitted("Marry me?") == Block { size: 132.0, lines: [Line { text: "Marry me?" }] }
}

test "the writer's own line breaks are kept" {
  expect texts(fitted("Dear Ann,\n\nYes.")) == ["Dear Ann,", "", "Yes."]
}

test "the writing shrinks before a word is broken" {
  expect fitted("Supercalifragilistic!")
    == Block { size: 92.0, lines: [Line { text: "Supercalifragilistic!" }] }
}

test "a note with no spaces still fits" {
  block = fitted("好".repeat(240))
  expect texts(block).join("") == "好".repeat(240)
  expect block.size == 48.0 and block.lines.size == 6
}

test "a paragraph keeps its direction where it's wrapped or broken" {
  block = fitted("שלום {"x".repeat(60)}!\nHello {"א".repeat(60)}!")
  expect block.lines.map(line => line.is_right_to_left) == [true, true, true, false, false, false]
}

test "a line with only a zero-width character isn't taken for an empty one" {
  expect texts(fitted("a\n\u{200d}\n \nb")) == ["a", "\u{200d}", "", "b"]
}

test "the writing shrinks for a character that's too wide and can't be broken" {
  expect fitted("a" + "\u{301}".repeat(16)).size == 116.0
  expect fitted("a" + "\u{301}".repeat(239)).size == 8.0
}

fn without_spaces(text: Str) -> Text { unicode.words(text).join("") }

test "every note fits its box, and loses no letters" (note: Note) {
  block = fitted(note)
  expect block.height() <= 400.0
  expect block.lines.all(line => width_of(line.text) * block.size <= 1000.001)
  expect without_spaces(texts(block).join("")) == without_spaces(note)
}
