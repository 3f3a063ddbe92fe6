// Who a result is from.
import unicode
import /site/src/letters/letter { looks_blank }

const max_name_chars = 30

pub type Name = Text where name_problem(it) is none and unicode.trim(it) == it

// Why this can't be a name once it's trimmed, in words for whoever typed it.
pub fn name_problem(typed: Str) -> Text? {
  if looks_blank(typed) { return "Add your name first." }
  if unicode.trim(typed).char_count() > max_name_chars {
    return "Use a name of {max_name_chars} characters or fewer."
  }

  none
}

pub fn name_from(typed: Str) -> Name? { Name.of(unicode.trim(typed)) }

test "what's typed gives a name just when it has no problem" (typed: Text) {
  expect (name_from(typed) is none) == (name_problem(typed) is not none)
}

expect name_from(" Ann ") == "Ann"
expect name_from(" {"🙂".repeat(30)}\u{a0}") == "🙂".repeat(30)
expect name_problem("") == "Add your name first."
expect name_problem(" \u{200b}") == "Add your name first."
expect name_problem("a".repeat(31)) == "Use a name of 30 characters or fewer."
