// Breaks a note into lines, at the largest size that fits its box.
import unicode
import unicode/wrapping

pub const line_spacing = 1.28

const largest_size = 132
const smallest_size = 12

// Below this size, it's better to break a long word than to go on shrinking the writing.
const smallest_unbroken_size = 56

pub data Block { size: F64, lines: List<Text> }

pub fn Block.height(self) -> F64 { F64(@lines.size) * @size * line_spacing }

// `measure` gives the width of some text in a font of size 1.
pub fn fit(note: Str, width: F64, height: F64, measure: fn(Str) -> F64) -> Block {
  var size = largest_size
  loop {
    room = width / F64(size)
    lines = wrapped(note, room, measure)
    block = Block { size: F64(size), lines: lines.flat_map(line => broken(line, room, measure)) }
    is_tidy = block.lines.size == lines.size or size <= smallest_unbroken_size
    if (is_tidy and block.height() <= height) or size <= smallest_size { return block }
    size -= 4
  }
}

fn wrapped(note: Str, room: F64, measure: fn(Str) -> F64) -> List<Text> {
  note.lines()
    .flat_map(line => if line.is_blank() { [""] } else { wrapping.at_spaces(line, room, measure) })
}

// A line is only too wide if it has no spaces, as with a long address or a note in Chinese.
fn broken(line: Str, room: F64, measure: fn(Str) -> F64) -> List<Text> {
  if measure(line) <= room { return [line] }
  var parts = List<Text>(), part = ""
  for grapheme in unicode.graphemes(line) {
    if not part.is_empty() and measure(part + grapheme) > room {
      parts.push(replace(edit part, ""))
    }

    part.add(grapheme)
  }

  parts + [part]
}
