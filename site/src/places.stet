// The page's addresses. They're all in the fragment, which a browser never sends to the host.
import ./letters/built_in { built_in_letters }
import ./letters/letter { Letter }
import ./letters/link
import ./results/report { CheckedReport, Report }

pub type Place =
  | reading(Letter)
  | receiving(CheckedReport)
  | comparing(Letter)
  | browsing
  | writing
  | damaged_link
  | damaged_result

// A link that's copied out of a sentence may bring these along. No code has any of them.
const sentence_endings = ascii_set(".,;:!?)]")

pub fn place_at(fragment: Str) -> Place {
  if fragment.is_empty() { return :reading(built_in_letters[0]) }
  if fragment == "mailbag" { return :browsing }
  if fragment == "write" { return :writing }
  if fragment.starts_with("result") {
    return :receiving(result_at(fragment) else return :damaged_result)
  }

  if code_after("scoreboard=", fragment) is some(code) {
    return :comparing(link.decode(code) else return :damaged_link)
  }

  code = code_after("letter=", fragment) else return :damaged_link
  :reading(link.decode(code) else return :damaged_link)
}

fn result_at(fragment: Str) -> CheckedReport? {
  sent = try report.decode(try code_after("result=", fragment))
  sent.checked()
}

fn code_after(prefix: Str, fragment: Str) -> Text? {
  fragment.strip_prefix(prefix)?.trim_end_chars(sentence_endings)
}

pub fn address_of(letter: Letter) -> Href { "#letter={link.encode(letter)}" }

pub fn address_of_result(sent: Report) -> Href { "#result={report.encode(sent)}" }

pub fn address_of_scoreboard(letter: Letter) -> Href { "#scoreboard={link.encode(letter)}" }
