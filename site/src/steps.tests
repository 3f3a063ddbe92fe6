// Steps that the page tests share.
import test_tabs { BrowserTab, becomes_true, css, open_blank_tab, role, wait }
import ./cases { aunt_beas_letter, moves_in, signed_by }
import ./letters/letter { Letter, Sender }
import ./places
import ./results/report { Report }
import ./rules/moves { Move }

// Where a test starts if it needs a tab that has done nothing yet. It's a damaged link, since
// that's the one screen that neither saves anything nor spends time painting a letter.
pub const idle_address = "/#lett"

// Painting takes most of a test's time, so this tab has few frames.
pub fn open_page(address: Str = "/", browser: Str = "tab") -> BrowserTab {
  tab = open_blank_tab(browser: browser)
  tab.set_frame_rate(3)
  tab.visit(address)
  tab
}

pub fn board() -> Text { css(".board") }

pub fn gap(tab: BrowserTab) -> Int {
  tab.attribute(board(), "aria-valuenow")?.to_int() else panic("there are no scissors")
}

// Plays moves that are written as in "Riffle 4, Cut 3".
pub fn play(tab: BrowserTab, moves: Str) {
  for move in moves_in(moves) { play_move(tab, move) }
}

pub fn play_move(tab: BrowserTab, move: Move) {
  steps = move.gap - gap(tab)
  for _ in 0..steps.abs() {
    tab.click(if steps > 0 { "Scissors right" } else { "Scissors left" })
  }

  tab.click(move.shuffle.label)
  wait(5s)
}

// The heading of the dialog that's open, or "" if there's none.
pub fn question(tab: BrowserTab) -> Text {
  headings = tab.texts(css("dialog h2"))
  expect headings.size == tab.count(css("dialog"))
  headings.join(" ")
}

// The screen behind a dialog may have a button with the same label.
pub fn dialog_button(label: Str) -> Text { css("dialog button", text: label) }

pub fn answer(tab: BrowserTab, label: Str) { tab.click(dialog_button(label)) }

pub fn start_over(tab: BrowserTab) {
  tab.click("Start over")
  answer(tab, "Start over")
}

pub fn shown_link(tab: BrowserTab) -> Text { tab.value(css("input[readonly]")) }

// Gives the address in the link.
pub fn send(tab: BrowserTab, name: Str) -> Text {
  tab.click("Send your result")
  tab.type("Your name", name)
  tab.press("enter")
  link = shown_link(tab)
  tab.click("Done")
  "/#{link.cut('#').1 else ""}"
}

pub fn report_at(address: Str) -> Report? { report.decode(try address.cut_text("#result=").1) }

pub fn open_result(tab: BrowserTab, sent: Report) { tab.visit(link_to_result(sent)) }

pub fn wait_for_move(tab: BrowserTab, number: Int) {
  expect becomes_true(30s, () => message(tab).contains(" move {number} of "))
}

// Opens the result, says yes if Watch asks, and waits until that move is marked.
pub fn watch(tab: BrowserTab, sent: Report, move_number: Int) {
  open_result(tab, sent)
  tab.click("Watch: {sent.name}’s result")
  if question(tab) != "" { answer(tab, "Watch") }
  wait_for_move(tab, move_number)
}

// As in "Ann: 4 moves 1 hint retry". This browser's own line starts with a star.
pub fn lines(tab: BrowserTab) -> List<Text> {
  (names, finishes) = (tab.texts(css(".line .name")), tab.texts(css(".line .finish")))
  own_place = tab.texts(css(".yours .place"))
  List.filled_by(names.size, i => {
    "{if own_place.has("{i + 1}") { "*" } else { "" }}{names[i]}: {finishes[i]}"
  })
}

pub fn names(tab: BrowserTab) -> Text { lines(tab).map(line => "{line.cut(':').0}").join(" ") }

pub fn figures(tab: BrowserTab) -> Text { tab.texts(css(".figures dt, .figures dd")).join(" ") }

pub fn message(tab: BrowserTab) -> Text { tab.texts(css(".message")).join("") }

pub fn verdict(tab: BrowserTab) -> List<Text> { tab.texts(css(".verdict > *")) }

// What a form says is wrong with what was typed.
pub fn alerts(tab: BrowserTab) -> List<Text> { tab.texts(css("form [role=alert]")) }

pub fn storage_of(tab: BrowserTab) -> Map<Text, Text?> {
  Map.of(tab.stored_keys(:local), key => (key, tab.stored(:local, key)))
}

// Whether the page says that changes couldn't be saved. It must never say so twice.
pub fn is_warning(tab: BrowserTab) -> Bool {
  count = tab.count(role(:alert), showing: "saved")
  expect count <= 1
  count == 1
}

// What each built-in letter's envelope says of its game. Aunt Bea's is the first.
pub fn standings(tab: BrowserTab) -> List<Text> {
  tab.texts(css("[aria-label='The mailbag'] .standing"))
}

pub fn friends_standings(tab: BrowserTab) -> List<Text> {
  tab.texts(css("[aria-label='From your friends'] .standing"))
}

pub fn friends_letters(tab: BrowserTab) -> List<Text> {
  tab.texts(css("[aria-label='From your friends'] strong"))
}

pub fn link_to(letter: Letter) -> Text { "/{places.address_of(letter)}" }

pub fn link_to_result(sent: Report) -> Text { "/{places.address_of_result(sent)}" }

pub fn letter_from(sender: Sender) -> Text { link_to(signed_by(sender)) }

pub const scoreboard: Text = "/{places.address_of_scoreboard(aunt_beas_letter)}"

// A tab that's already there isn't loaded again.
fn go_to(tab: BrowserTab, address: Str) {
  if tab.address() != address { tab.visit(address) }
}

pub fn remove(tab: BrowserTab, name: Str) {
  go_to(tab, scoreboard)
  tab.click("Remove: {name}’s result")
  answer(tab, "Remove")
}

pub fn throw_away(tab: BrowserTab, sender: Str) {
  go_to(tab, "/#mailbag")
  tab.click("Throw away: A letter from {sender}")
  answer(tab, "Throw away")
}

pub fn follow_hints(tab: BrowserTab) {
  while tab.count(css(".mended")) == 0 {
    tab.click("Hint")
    tab.click(css(".hinted"))
    wait(3s)
  }

  wait(5s)
}
