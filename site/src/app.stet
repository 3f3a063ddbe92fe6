import browser
import ./art/sheet { draw_sheet }
import ./desk/desk { Desk, desk_x }
import ./desk/layout
import ./desk/scene
import ./letters/mailbag { mailbag }

view Page() {
  var sheet = draw_sheet(mailbag[0])
  var row = mailbag[0].shred().start()
  var gap = 4

  <Desk
    class="board"
    role="img"
    aria-label="The letter"
    sheet={@sheet}
    scene={scene.choosing(@row, F64(@gap))}
    on.pointerdown={@gap = layout.nearest_gap(@row, desk_x(event)) else @gap}
  />
}
