import widgets/dialog
import widgets/shortcuts
import ./play/keys

pub view Help(on.close) {
  <dialog.Dialog class="help" aria-label="How to play" on.close={on.close()}>
    <h2 tabindex="-1" autofocus>"How to play"</h2>
    <p>
      "The letter is in strips, and you can’t pick one up by itself. Slide the scissors to part the row, "
      "then move both parts at once. Each card shows how the row would fall."
    </p>
    <ul>
      <li>
        <b>"Riffle"</b>
        " takes a piece from the left part, then one from the right, and so on. Any that are left over follow."
      </li>
      <li><b>"Cut"</b>" swaps the two parts."</li>
      <li><b>"Reverse"</b>" spins one part around, so it ends up backward and upside down."</li>
    </ul>
    <p>
      "When true neighbors meet edge to edge, they’re "<b>"taped for good"</b>
      ", even if both are upside down. From then on they fall as one card, which changes every later riffle. "
      "You can only undo a move that taped nothing."
    </p>
    <p>
      <b>"Par"</b>
      " is the length of a solution that the page has played through. It can sometimes be beaten. "
      "If you’d rather plan than squint, "<b>"Numbers"</b>" marks where each strip belongs."
    </p>
    <div class="wide-only"><shortcuts.Sheet class="keys" commands={keys.commands()}/></div>
    <button class="primary" on.click={on.close()}>"Got it"</button>
  </dialog.Dialog>
}
