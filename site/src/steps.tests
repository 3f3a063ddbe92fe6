// Steps that the page tests share.
import test_tabs { BrowserTab, css, open_blank_tab, role, wait }
import ./letters/letter { Letter, Sender }
import ./letters/mailbag { mailbag }
import ./places
import ./results/cases { moves_in }
import ./results/report { Report }
import ./rules/moves { Move }

// Painting takes most of a test's time, so this tab has few frames.
pub fn open_page(address: Str = "/", browser: Str = "tab") -> BrowserTab {
  tab = open_blank_tab(browser: browser)
  tab.set_frame_rate(3)
  tab.visit(address)
  tab
}

pub fn board() -> Text { css(".board") }

pub fn gap(tab: BrowserTab) -> Int {
  tab.attribute(board(), "aria-valuenow")?.to_int() else panic("there are no scissors")
}

// Plays moves that are written as in "Riffle 4, Cut 3".
pub fn play(tab: BrowserTab, moves: Str) {
  for move in moves_in(moves) { play_move(tab, move) }
}

pub fn play_move(tab: BrowserTab, move: Move) {
  steps = move.gap - gap(tab)
  for _ in 0..steps.abs() {
    tab.click(if steps > 0 { "Scissors right" } else { "Scissors left" })
  }

  tab.click(move.shuffle.label)
  wait(5s)
}

pub fn start_over(tab: BrowserTab) {
  tab.click("Start over")
  tab.click(css("dialog button", text: "Start over"))
}

// Gives the address in the link.
pub fn send(tab: BrowserTab, name: Str) -> Text {
  tab.click("Send your result")
  tab.type("Your name", name)
  tab.press("enter")
  link = tab.value(css("input[readonly]"))
  tab.click("Done")
  "/#{link.cut('#').1 else ""}"
}

pub fn report_at(address: Str) -> Report? { report.decode(try address.cut_text("#result=").1) }

pub fn open_result(tab: BrowserTab, sent: Report) { tab.visit("/{places.address_of_result(sent)}") }

// As in "Ann: 4 moves 1 hint retry". This browser's own line starts with a star.
pub fn lines(tab: BrowserTab) -> List<Text> {
  (names, finishes) = (tab.texts(css(".line .name")), tab.texts(css(".line .finish")))
  own_place = tab.texts(css(".yours .place"))
  List.filled_by(names.size, i => {
    "{if own_place.has("{i + 1}") { "*" } else { "" }}{names[i]}: {finishes[i]}"
  })
}

pub fn score(tab: BrowserTab) -> Text { tab.texts(css(".score dt, .score dd")).join(" ") }

pub fn message(tab: BrowserTab) -> Text { tab.texts(css(".message")).join("") }

pub fn storage_of(tab: BrowserTab) -> Map<Text, Text?> {
  Map.of(tab.stored_keys(:local), key => (key, tab.stored(:local, key)))
}

pub fn is_warning(tab: BrowserTab) -> Bool { tab.count(role(:alert), showing: "saved") == 1 }

pub fn friends_letters(tab: BrowserTab) -> List<Text> {
  tab.texts(css("[aria-label='From your friends'] strong"))
}

// It's shredded as Aunt Bea's is.
pub fn letter_from(sender: Sender) -> Text {
  "/{places.address_of(Letter { ..mailbag[0], sender })}"
}

pub const scoreboard: Text = "/{places.address_of_scoreboard(mailbag[0])}"

pub fn remove(tab: BrowserTab, name: Str) {
  tab.visit(scoreboard)
  tab.click("Remove: {name}’s result")
  tab.click(css("dialog button", text: "Remove"))
}

pub fn throw_away(tab: BrowserTab, sender: Str) {
  tab.visit("/#mailbag")
  tab.click("Throw away: A letter from {sender}")
  tab.click("Throw away")
}

pub fn follow_hints(tab: BrowserTab) {
  while tab.count(css(".result")) == 0 {
    tab.click("Hint")
    tab.click(css(".hinted"))
    wait(3s)
  }

  wait(5s)
}
