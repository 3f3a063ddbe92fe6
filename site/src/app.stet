import browser
import ./art/sheet { draw_sheet }
import ./letters/letter { Letter, Paper }

fn show(canvas: HTMLCanvasElement) {
  pen = canvas.get_context("2d") else return
  letter = Letter {
    note: "The spare key is under the third flowerpot. The cat will tell you he hasn't been fed. He has.",
    sender: "Aunt Bea",
    paper: :airmail,
    level: :gentle,
    seed: 1,
  }

  for i, paper in Paper.all {
    pen.draw_image(draw_sheet(Letter { ..letter, paper }), i % 2 * 600, i / 2 * 360, 600, 360)
  }
}

view Page() {
  <canvas
    width="1200"
    height="720"
    role="img"
    aria-label="The letter"
    on.mount={show(element)}
  ></canvas>
}
