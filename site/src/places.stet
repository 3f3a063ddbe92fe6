// The page's addresses. They're all in the fragment, which a browser never sends to the host.
import ./letters/letter { Letter }
import ./letters/link
import ./letters/mailbag { mailbag }
import ./results/report { Report }

pub type Place = reading(Letter) | browsing | writing | damaged_link

pub fn place_at(fragment: Str) -> Place {
  if fragment.is_empty() { return :reading(mailbag[0]) }
  if fragment == "mailbag" { return :browsing }
  if fragment == "write" { return :writing }
  code = fragment.strip_prefix("letter=") else return :damaged_link
  :reading(link.decode(code) else return :damaged_link)
}

pub fn address_of(letter: Letter) -> Href { "#letter={link.encode(letter)}" }

pub fn address_of_result(sent: Report) -> Href { "#result={report.encode(sent)}" }
