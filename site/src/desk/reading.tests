// Reads a row back from a canvas's pixels, for any letter. It finds the pieces by where there's
// paper, and tells which strip is which by comparing each with the letter before it was shredded.
// It uses none of the layout's code, so that the two can't share a mistake.
import json
import test_tabs { BoundingBox, BrowserTab, TestColor, wait }
import /site/src/letters/draft { Draft }
import /site/src/letters/letter { Letter }
import /site/src/rules/piece { Piece }
import /site/src/steps { board, idle_address, link_to, open_page }

// A canvas, measured in the sheet's units from its middle.
pub type Picture { tab: BrowserTab, canvas: Text, box: BoundingBox, shape: F64, scale: F64 }

// A canvas has a whole number of pixels each way, so its shape isn't quite its box's.
pub fn Picture.new(tab: BrowserTab, canvas: Str, scale: F64 = 1.0) -> Picture {
  [width, height] = ["width", "height"].filter_map(name => tab.attribute(canvas, name)?.to_float())
    else panic("the canvas hasn't been painted")
  Picture { tab, canvas, box: tab.bounding_box(canvas), shape: width / height, scale }
}

pub fn Picture.color(self, x: F64, y: F64) -> TestColor {
  unit = @scale / 1420.0
  @tab.color_at(@canvas, @box.width * (0.5 + x * unit), @box.height * (0.5 + y * unit * @shape))
}

// Shadows aren't opaque, and this height is between two of the dashes under the scissors.
fn Picture.has_paper(self, x: F64) -> Bool { @color(x, 20.0).a == 255 }

// These spots miss the tape. They're in order, so that half a turn reverses them.
fn Picture.swatches(self, middle: F64, strip_width: F64) -> List<TestColor> {
  heights = [-345.0] + List.filled_by(18, i => F64(i) * 25.0 - 212.5) + [345.0]
  List.filled_by(heights.size, i => {
    @color(middle + strip_width * (if i % 2 == 0 { -0.25 } else { 0.25 }), heights[i])
  })
}

// In this window, even a card has a few pixels between two of 24 strips.
pub fn open_large(address: Str) -> BrowserTab {
  tab = open_page(idle_address)
  tab.resize(893, 1400, pixel_ratio: 2.0)
  tab.visit(address)
  wait(3s)
  tab
}

pub fn open_letter(letter: Letter) -> BrowserTab { open_large(link_to(letter)) }

pub fn open_draft(letter: Letter) -> BrowserTab {
  tab = open_large("/#write")
  tab.store(:session, "riffle.draft", json.encode(Draft.of(letter)))
  tab.reload()
  wait(1s)
  tab
}

// What each of a letter's strips looks like, both ways up.
pub type Original { pub readonly strip_width: F64, looks: List<(Text, List<TestColor>)> }

// The form shows a draft uncut.
pub fn Original.new(letter: Letter) -> Original {
  tab = open_draft(letter)
  uncut = Picture(tab, board())
  strip_width = 1200.0 / F64(letter.level.strip_count)
  var looks = List<(Text, List<TestColor>)>()
  for strip in 0..letter.level.strip_count {
    colors = uncut.swatches((F64(strip) + 0.5) * strip_width - 600.0, strip_width)
    looks.push(("{strip + 1}", colors))
    looks.push(("{strip + 1}'", colors.reversed()))
  }

  tab.close()
  Original { strip_width, looks }
}

// A swatch at the edge of some ink can be far off, so no one of them counts for much.
fn unlikeness(these: [TestColor], those: [TestColor]) -> Int {
  var total = 0
  for i, this in these {
    that = those[i]
    total += min((this.r - that.r).abs() + (this.g - that.g).abs() + (this.b - that.b).abs(), 20)
  }

  total
}

fn Original.strip_at(self, picture: Picture, middle: F64) -> Text {
  seen = picture.swatches(middle, @strip_width)
  (name, colors) = @looks.min_by(look => unlikeness(seen, look.1)) else panic("there are strips")
  if unlikeness(seen, colors) <= 200 { name } else { "?" }
}

// The middle of each strip, in runs that have no space between them.
pub fn Original.runs_in(self, picture: Picture) -> List<List<F64>> {
  desk_edge = 708.0 / picture.scale
  var runs = List<List<F64>>(), x = -desk_edge
  while x < desk_edge {
    if picture.has_paper(x) {
      for step in [2.0, 1.0, 0.5, 0.25, 0.125] {
        if picture.has_paper(x - step) { x -= step }
      }

      var run = List<F64>()
      while x < desk_edge and picture.has_paper(x + 2.5) {
        run.push(x + @strip_width / 2.0)
        x += @strip_width
      }

      runs.push(run)
    }

    x += 4.0
  }

  runs
}

// As in "7'-6' 2-3-4 | 8 1 5". Strips count from 1, ' is upside down, and | is where the row is
// parted.
pub fn Original.row_in(self, picture: Picture) -> Text {
  var words = List<Text>(), last_middle: F64? = none
  for run in @runs_in(picture) {
    if last_middle is some(last) and run[0] - last > @strip_width + 40.0 { words.push("|") }
    words.push(run.map(middle => @strip_at(picture, middle)).join("-"))
    last_middle = run.last()
  }

  words.join(" ")
}

// What `row_in` should give for these pieces.
pub fn spelled(pieces: [Piece], gap: Int? = none) -> Text {
  var words = pieces.map(piece => {
    if piece.is_upside_down {
      List.filled_by(piece.width(), i => "{piece.last + 1 - i}'").join("-")
    } else {
      List.filled_by(piece.width(), i => "{piece.first + 1 + i}").join("-")
    }
  })

  if gap is some(at) { words.insert(at, "|") }
  words.join(" ")
}
