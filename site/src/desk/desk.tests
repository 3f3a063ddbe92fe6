// These read the row back from a canvas's pixels. Night paper gets less red from left to right,
// which tells which strip is which, and a strip's top is the end that matches its sky.
import test_tabs { BrowserTab, TestColor, css, wait }
import /site/src/cases { aunt_beas_letter }
import /site/src/letters/letter { Letter }
import /site/src/steps { board, link_to, open_page, play }
import ./reading { Picture }

with test_tabs

const red_of_strips = [85, 73, 61, 49, 40, 35, 29, 24]

// This starts as 6 2 4 1 7 3 8 5, like the letter that it's made from.
fn open_night_letter() -> BrowserTab {
  tab = open_page(link_to(Letter { ..aunt_beas_letter, note: ".", sender: "", paper: :night }))
  wait(3s)
  tab
}

// Strips count from 1, as on the page, and ' is upside down.
fn strips_at(picture: Picture, xs: [F64]) -> Text {
  names = xs.map(x => {
    [top, middle, bottom] =
      [-348.0, 0.0, 348.0].map(y => picture.color(x, y)) else panic("there are three colors")
    strip = 1 + (red_of_strips.find_where(red => (red - middle.r).abs() <= 2) else return "?")
    if difference(top, middle) > difference(bottom, middle) { "{strip}'" } else { "{strip}" }
  })

  names.join(" ")
}

// Gold stars can reach the top of a strip, but they have about as much blue in them as the sky has.
fn difference(a: TestColor, b: TestColor) -> Int { (a.b - b.b).abs() }

fn has_tape(picture: Picture, x: F64) -> Bool {
  [260.0, 282.0, 304.0].map(y => picture.color(x, y)).any(seen => seen.r > seen.b + 20)
}

// Strips are 150 wide and 20 apart, and each part is moved 22 away from the scissors.
test "the board shows the row, before and after tape and a reversal" {
  set_time_limit(120s)
  tab = open_night_letter()
  picture = Picture(tab, board())
  expect strips_at(picture, [-617.0, -447.0, -277.0, -107.0, 107.0, 277.0, 447.0, 617.0])
    == "6 2 4 1 7 3 8 5"

  play(tab, "Riffle 4, Reverse left 1")
  expect strips_at(picture, [-587.0, -437.0, -223.0, -73.0, 77.0, 247.0, 417.0, 587.0])
    == "7' 6' 2 3 4 8 1 5"

  // The first two are seams inside a piece, and the others are the edges of loose strips.
  expect [-138.0, 12.0, 182.0, 352.0].map(x => has_tape(picture, x)) == [true, true, false, false]
}

test "each card shows how its move would fall" {
  set_time_limit(120s)
  tab = open_night_letter()
  tab.click("Scissors left")
  xs = List.filled_by(8, i => F64(i) * 170.0 - 595.0)
  for (label, expected) in [
    ("Riffle", "6 1 2 7 4 3 8 5"),
    ("Cut", "1 7 3 8 5 6 2 4"),
    ("Reverse left", "4' 2' 6' 1 7 3 8 5"),
    ("Reverse right", "6 2 4 5' 8' 3' 7' 1'"),
  ] {
    expect strips_at(Picture(tab, css("[aria-label='{label}'] canvas")), xs) == expected
  }
}

test "a letter that comes together upside down is turned around for reading" {
  set_time_limit(120s)
  tab = open_night_letter()
  play(tab, "Riffle 4, Cut 3, Reverse left 3, Reverse right 3, Riffle 2, Cut 2, Riffle 2")
  wait(3s)
  xs = List.filled_by(8, i => F64(i) * 150.0 - 525.0)
  expect strips_at(Picture(tab, board(), scale: 1.14), xs) == "1 2 3 4 5 6 7 8"
}

test "the two parts are underlined in their own colors, and numbers show only when asked for" {
  tab = open_night_letter()
  picture = Picture(tab, board())
  expect picture.color(-107.0, 389.0) == TestColor { r: 255, g: 180, b: 84, a: 255 }
  expect picture.color(107.0, 389.0) == TestColor { r: 124, g: 201, b: 255, a: 255 }
  expect picture.color(107.0, -367.0).a == 0
  tab.click("Numbers")
  expect picture.color(107.0, -367.0).a == 255
}

test "the mailbag shows a letter as it was left, and the par solution starts from the first row" {
  set_time_limit(120s)
  tab = open_night_letter()
  play(tab, "Riffle 4")
  tab.click("Mailbag")
  xs = [-565.0, -415.0, -245.0, -95.0, 55.0, 225.0, 395.0, 565.0]
  expect strips_at(Picture(tab, css("[aria-label='From your friends'] canvas")), xs)
    == "6 7 2 3 4 8 1 5"

  tab.back()
  play(tab, "Cut 3, Riffle 2")
  tab.click("Watch the par solution")
  expect strips_at(Picture(tab, board()), [-617.0, -447.0, 447.0, 617.0]) == "6 2 8 5"
}

test "the paper and the words of a draft are drawn as they're chosen" {
  tab = open_page("/#write")
  tab.click("Night")
  tab.type("Your note", "█")
  wait(1s)
  picture = Picture(tab, board())
  expect picture.color(0.0, 0.0) == TestColor { r: 253, g: 240, b: 200, a: 255 }
  expect picture.color(-225.0, 0.0).r < 100
}

fn is_inked(picture: Picture, x: F64, y: F64) -> Bool {
  [-45.0, -20.0, 0.0, 20.0, 45.0].all(rise => picture.color(x, y + rise).r > 200)
}

// Which end of the line at `y` has a run of solid blocks.
fn inked_end(tab: BrowserTab, y: F64) -> Text {
  picture = Picture(tab, board())
  match (is_inked(picture, -150.0, y), is_inked(picture, 150.0, y)) {
    (true, false) => "left"
    (false, true) => "right"
    else => "neither"
  }
}

// A block has no direction of its own, like a question mark, so it goes where the line ends.
test "a note in Hebrew ends on the left" {
  tab = open_page("/#write")
  tab.click("Night")
  tab.paste("Your note", "אב ████")
  wait(1s)
  expect inked_end(tab, 0.0) == "left"
}

test "each paragraph ends on the side that its own script does, whatever the other's is" {
  set_time_limit(120s)
  ends = [
    ("ab", "right"), ("好", "right"), ("אב", "left"), ("مم", "left"), ("1א", "left"),
    ("12", "right"),
  ]
  tab = open_page("/#write")
  tab.click("Night")
  for (first, first_end) in ends {
    for (second, second_end) in ends {
      tab.type("Your note", "")
      tab.paste("Your note", "{first} ████\n{second} ████")
      wait(1s)
      expect [inked_end(tab, -90.0), inked_end(tab, 80.0)] == [first_end, second_end]
    }
  }
}
