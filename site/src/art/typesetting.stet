// Breaks a note into lines, at the largest size that fits its box.
import unicode
import unicode/wrapping

pub const line_spacing = 1.28

const largest_size = 132
const smallest_size = 8

// Below this size, it's better to break a long word than to go on shrinking the writing.
const smallest_unbroken_size = 56

// The scripts in use today that run from right to left.
const right_to_left_scripts: List<unicode.Script> = [
  :adlam, :arabic, :garay, :hanifi_rohingya, :hebrew, :mandaic, :nko, :samaritan, :syriac, :thaana,
  :yezidi,
]

// A line runs the way that its paragraph does, even if it starts with a foreign word.
pub data Line { text: Text, is_right_to_left: Bool = false }

pub data Block { size: F64, lines: List<Line> }

pub fn Block.height(self) -> F64 { F64(@lines.size) * @size * line_spacing }

// `measure` gives the width of some text in a font of size 1.
pub fn fit(note: Str, width: F64, height: F64, measure: fn(Str) -> F64) -> Block {
  var size = largest_size
  loop {
    room = width / F64(size)
    lines = wrapped(note, room, measure)
    block = Block { size: F64(size), lines: lines.flat_map(line => broken(line, room, measure)) }
    is_tidy = block.lines.size == lines.size or size <= smallest_unbroken_size
    fits = block.height() <= height and block.lines.all(line => measure(line.text) <= room)
    if (is_tidy and fits) or size <= smallest_size { return block }
    size -= 4
  }
}

// The first letter decides, as it does in the form's fields.
pub fn is_right_to_left(text: Str) -> Bool {
  for char in text.chars {
    if unicode.is_letter(char) { return right_to_left_scripts.has(unicode.script(char)) }
  }

  false
}

fn wrapped(note: Str, room: F64, measure: fn(Str) -> F64) -> List<Line> {
  note.lines().flat_map(paragraph => {
    texts: List<Text> = if unicode.trim(paragraph).is_empty() {
      [""]
    } else {
      wrapping.at_spaces(paragraph, room, measure)
    }

    texts.map(text => Line { text, is_right_to_left: is_right_to_left(paragraph) })
  })
}

// A line is only too wide if it has no spaces, as with a long address or a note in Chinese.
fn broken(line: Line, room: F64, measure: fn(Str) -> F64) -> List<Line> {
  if measure(line.text) <= room { return [line] }
  var parts = List<Text>(), part = ""
  for grapheme in unicode.graphemes(line.text) {
    if not part.is_empty() and measure(part + grapheme) > room {
      parts.push(replace(edit part, ""))
    }

    part.add(grapheme)
  }

  parts.push(part)
  parts.map(text => Line { ..line, text })
}
