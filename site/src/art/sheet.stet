// Draws the whole letter once, off the screen. Every strip is then cut from that picture.
import browser
import random
import /site/src/letters/letter { Letter, Paper }
import ./airmail
import ./brush { Pen, sheet_height, sheet_width }
import ./garden
import ./night
import ./seaside
import ./typesetting { line_spacing }

const typeface =
  `"Iowan Old Style", Palatino, "Palatino Linotype", Georgia, "Liberation Serif", serif`

// The decorations leave this part of the sheet clear for the writing.
const writing_top = 150.0
const writing_height = 410.0
const writing_width = 1080.0

const signature_size = 50.0

// The resolution is in pixels to a unit. The default keeps it sharp on a dense screen.
pub helper sheet(letter: Letter, resolution: F64 = 1.6) {
  pub var picture = draw_sheet(letter, resolution)

  pub fn redraw() { @picture = draw_sheet(letter, resolution) }

  // A canvas is wiped when the browser's graphics restart.
  task outlast_restarts {
    restart on @picture

    _ = await @picture.next_contextrestored()
    redraw()
  }
}

fn draw_sheet(letter: Letter, resolution: F64) -> OffscreenCanvas {
  canvas = OffscreenCanvas(sheet_width * resolution, sheet_height * resolution)
  pen = canvas.get_context("2d") else panic("a new canvas has a 2D context")
  pen.scale(resolution, resolution)
  decorate(pen, letter)
  pen.fill_style = ink(letter.paper)
  write(pen, letter)
  canvas
}

fn decorate(pen: Pen, letter: Letter) {
  var rng = random.new(letter.seed)
  match letter.paper {
    :airmail => airmail.decorate(pen, edit rng)
    :garden => garden.decorate(pen, edit rng)
    :seaside => seaside.decorate(pen, edit rng)
    :night => night.decorate(pen, edit rng)
  }
}

table ink(paper: Paper) -> Str {
  :airmail => "#22305c"
  :garden  => "#55284a"
  :seaside => "#17405c"
  :night   => "#fdf0c8"
}

fn write(pen: Pen, letter: Letter) {
  signature_height = if letter.sender.is_empty() { 0.0 } else { signature_size * line_spacing }
  room = writing_height - signature_height
  pen.font = font(100.0)
  block =
    typesetting.fit(letter.note, writing_width, room, text => pen.measure_text(text).width / 100.0)

  pen.font = font(block.size)
  pen.text_align = :center
  pen.text_baseline = :middle
  top = writing_top + (room - block.height()) / 2.0
  for i, line in block.lines {
    pen.direction = if line.is_right_to_left { :rtl } else { :ltr }
    pen.fill_text(
      line.text,
      sheet_width / 2.0,
      top + (F64(i) + 0.5) * block.size * line_spacing,
      writing_width,
    )
  }

  if not letter.sender.is_empty() {
    sign(pen, letter.sender, top + block.height() + signature_height / 2.0)
  }
}

fn sign(pen: Pen, sender: Str, y: F64) {
  pen.font = font(signature_size)
  pen.text_align = :right
  pen.direction = if typesetting.is_right_to_left(sender) { :rtl } else { :ltr }
  pen.fill_text("— {sender}", sheet_width - 150.0, y, writing_width - 100.0)
}

fn font(size: F64) -> Text { "italic 500 {size}px {typeface}" }
