// These read the marks back from a canvas's pixels. The font differs from one machine to the next,
// so they learn each number's shape from the loose strips that a letter starts as.
import test_tabs { BrowserTab, css }
import /site/src/cases { aunt_beas_letter }
import /site/src/letters/built_in { built_in_letters }
import /site/src/letters/letter { Letter }
import /site/src/rules/piece { Piece }
import /site/src/steps { board, play, play_move }
import ./reading { Original, Picture, open_letter }

with test_tabs

// Spots over the middle of a disc whose radius is 1. They aren't in columns, since a whole column
// could lie along the edge of a stroke.
const spots: List<(F64, F64)> =
  List.filled_by(120, i => (F64(i * 49 % 120) / 80.0 - 0.75, F64(i) / 120.0 - 0.45))

// The ink at each spot goes from 0 to about 210.
data Mark { is_dark: Bool, is_at_bottom: Bool, ink: List<Int> }

// A disc sticks out past the end of its strip.
fn marks_at(picture: Picture, x: F64, strip_width: F64) -> List<Mark> {
  radius = min(strip_width / 2.0, 46.0)
  [-1.0, 1.0].filter_map(end => {
    ground = picture.color(x, end * 367.0)
    if ground.a < 255 { return none }
    y = end * (374.0 - radius)
    ink = spots.map(
      ((across, down)) => (picture.color(x + across * radius, y + down * radius).g - ground.g).abs()
    )
    Mark { is_dark: ground.g < 128, is_at_bottom: end > 0.0, ink }
  })
}

// A stroke can lie a little to one side, so this compares the ink around each spot. Squaring makes
// one missing stroke count for more than small differences all over.
fn unlikeness(these: [Int], those: [Int]) -> Int {
  spots.sum(((x, y)) => {
    var extra = 0, count = 0
    for i, (other_x, other_y) in spots {
      if (other_x - x).abs() > 0.15 or (other_y - y).abs() > 0.12 { continue }
      extra += these[i] - those[i]
      count += 1
    }

    (extra / count).pow(2)
  })
}

fn inked_width(ink: [Int]) -> F64 {
  xs = List.filled_by(ink.size, i => i).filter(i => ink[i] > 100).map(i => spots[i].0)
  (xs.max() else panic("a mark is blank")) - (xs.min() else 0.0)
}

data Reader { original: Original, shapes: List<(Int, List<Int>)> }

fn Reader.new(tab: BrowserTab, letter: Letter) -> Reader {
  original = Original(letter)
  picture = Picture(tab, board())
  pieces = letter.shred().start().pieces
  var shapes = List<(Int, List<Int>)>()
  for i, run in original.runs_in(picture) {
    [mark] = marks_at(picture, run[0], original.strip_width) else panic("a strip has one mark")
    expect mark.is_dark == pieces[i].is_upside_down and mark.is_at_bottom == mark.is_dark
    shapes.push((pieces[i].first + 1, mark.ink))
  }

  // In any font, two digits are wider than one. So the numbers aren't all off by the same amount.
  for (number, ink) in shapes {
    for (other, other_ink) in shapes {
      if number < 10 <= other { expect inked_width(ink) < inked_width(other_ink) }
    }
  }

  Reader { original, shapes }
}

fn Reader.name(self, mark: Mark) -> Text {
  (number, ink) = @shapes.min_by(shape => unlikeness(mark.ink, shape.1)) else panic("it has shapes")
  if unlikeness(mark.ink, ink) > ink.sum() * 25 or mark.is_dark != mark.is_at_bottom { return "?" }
  if mark.is_dark { "{number}'" } else { "{number}" }
}

// As in "4'-_-2' 8". A mark with ' is dark and at the bottom, and _ is a strip that has none.
fn Reader.marks_in(self, picture: Picture) -> Text {
  pieces = @original.runs_in(picture).map(run => {
    strips = run.map(x => {
      marks = marks_at(picture, x, @original.strip_width)
      if marks.is_empty() { "_" } else { marks.map(mark => @name(mark)).join("+") }
    })

    strips.join("-")
  })

  pieces.join(" ")
}

// Text is moved to the nearest pixel. Three pixels to a unit keeps that small and even.
fn open_numbered(letter: Letter) -> BrowserTab {
  tab = open_letter(letter)
  tab.resize(893, 1400, pixel_ratio: 3.0 * 1420.0 / tab.bounding_box(board()).width.round())
  tab.click("Numbers")
  tab
}

test "Aunt Bea's pieces are marked at each end, on the board and on a card, either way up" {
  set_time_limit(120s)
  tab = open_numbered(aunt_beas_letter)
  reader = Reader(tab, aunt_beas_letter)
  play(tab, "Riffle 4")
  expect reader.marks_in(Picture(tab, board())) == "6-7 2-_-4 8 1 5"
  play(tab, "Reverse left 2")
  expect reader.marks_in(Picture(tab, board())) == "4'-_-2' 7'-6' 8 1 5"
  expect reader.marks_in(Picture(tab, css("[aria-label='Cut'] canvas"))) == "8 1 5 4'-_-2' 7'-6'"
}

fn marks_of(piece: Piece) -> Text {
  turn = if piece.is_upside_down { "'" } else { "" }
  marks = List<Text>.filled_by(piece.width(), i => {
    if i == 0 or i == piece.width() - 1 { "{piece.first + i + 1}{turn}" } else { "_" }
  })

  (if piece.is_upside_down { marks.reversed() } else { marks }).join("-")
}

test "at each size, just the ends of a piece are marked, each with its own strip's number" {
  set_time_limit(240s)
  letter = each(built_in_letters[2], built_in_letters[4], built_in_letters[5])
  tab = open_numbered(letter)
  reader = Reader(tab, letter)
  turns = letter.shred().solution.turns
  for turn in turns[..turns.size / 2] { play_move(tab, turn.move) }
  pieces = turns[turns.size / 2].before.pieces
  expect reader.marks_in(Picture(tab, board())) == pieces.map(piece => marks_of(piece)).join(" ")
}
