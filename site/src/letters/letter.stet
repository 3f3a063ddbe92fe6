// What a friend writes and chooses. It's all that's needed to draw the letter and to shred it.
import unicode
import /site/src/rules/puzzle { Puzzle }
import /site/src/rules/shredder

// These keep the writing large enough to read on a strip.
pub const max_note_chars = 240
pub const max_note_lines = 10
pub const max_sender_chars = 30

pub table Paper | label: Str {
  airmail       | "Airmail"
  garden        | "Garden"
  seaside       | "Seaside"
  night         | "Night"
}

pub table Level | label: Str | strip_count: Int {
  gentle        | "Gentle"   | 8
  tricky        | "Tricky"   | 12
  tangled       | "Tangled"  | 16
  fiendish      | "Fiendish" | 24
}

pub type Note = Text where note_problem(it) is none
pub type Sender = Text where it.char_count() <= max_sender_chars

pub data Letter { note: Note, sender: Sender, paper: Paper, level: Level, seed: u32 }

// Why this can't be a note, in words for whoever is writing it.
pub fn note_problem(text: Str) -> Text? {
  extra_chars = text.char_count() - max_note_chars
  if unicode.trim(text).is_empty() { return "Write a few words first." }
  if extra_chars > 0 {
    return "That’s {extra_chars.with_noun("character", "characters")} too long."
  }

  if text.lines().size > max_note_lines {
    return "The paper only has room for {max_note_lines} lines."
  }

  none
}

pub fn looks_blank(text: Str) -> Bool {
  text.chars.all(char => char.is_space() or unicode.is_default_ignorable(char))
}

pub fn Letter.title(self) -> Text {
  if @sender.is_empty() { "A letter for you" } else { "A letter from {@sender}" }
}

pub fn Letter.shred(self) -> Puzzle { shredder.shred(@level.strip_count, @seed) }

expect note_problem(" \n\u{a0}") == "Write a few words first."
expect note_problem("é".repeat(240)) is none
expect note_problem("é".repeat(241)) == "That’s 1 character too long."

expect note_problem("é".repeat(234) + "👨\u{200d}👩\u{200d}👧\u{200d}👦")
  == "That’s 1 character too long."

expect note_problem("a\n".repeat(9) + "a") is none
expect note_problem("a\n".repeat(10) + "a") == "The paper only has room for 10 lines."
