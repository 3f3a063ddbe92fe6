// A letter that's still being written, so its words may not fit yet.
import json { Json }
import unicode
import ./letter {
  Letter, Level, Note, Paper, Sender, looks_blank, max_note_chars, max_note_lines, max_sender_chars,
  note_problem,
}

pub data Draft {
  note: Text = "",
  sender: Text = "",
  paper: Paper = :airmail,
  level: Level = :gentle,
  seed: u32,
}

Draft is Json

pub fn Draft.of(letter: Letter) -> Draft {
  Draft {
    note: letter.note,
    sender: letter.sender,
    paper: letter.paper,
    level: letter.level,
    seed: letter.seed,
  }
}

// This rule is the draft's and not Note's, since links that were sent before it still have to open.
pub fn Draft.is_blank(self) -> Bool { looks_blank(@note) }

fn Draft.trimmed_note(self) -> Str {
  if @is_blank() { "" } else { unicode.trim(@note) }
}

pub fn Draft.chars_left(self) -> Int { max_note_chars - @trimmed_note().char_count() }

pub fn Draft.problem(self) -> Text? {
  if Sender.of(unicode.trim(@sender)) is none {
    return "Sign it in {max_sender_chars} characters or fewer."
  }

  note_problem(@trimmed_note())
}

pub fn Draft.finished(self) -> Letter? {
  @with_words(try Note.of(@trimmed_note()), try Sender.of(unicode.trim(@sender)))
}

// As much of the draft as fits on the paper.
pub fn Draft.preview(self) -> Letter {
  if @finished() is some(letter) { return letter }
  lines = first_chars(@trimmed_note(), max_note_chars).lines()
  note =
    Note.of(lines[..min(lines.size, max_note_lines)].join("\n")) else "Your note will appear here."
  @with_words(note, Sender.of(unicode.trim(@sender)) else "")
}

fn Draft.with_words(self, note: Note, sender: Sender) -> Letter {
  Letter { note, sender, paper: @paper, level: @level, seed: @seed }
}

fn first_chars(text: Str, count: Int) -> Text {
  var kept = ""
  for char in text.chars {
    if kept.char_count() == count { break }
    kept.push_char(char)
  }

  kept
}

test "a draft can be finished just when it has no problem" (draft: Draft) {
  expect (draft.finished() is none) == (draft.problem() is not none)
}

expect Draft { note: "é".repeat(300), seed: 0 }.preview().note == "é".repeat(240)
