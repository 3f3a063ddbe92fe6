// What surrounds every screen.
import widgets/dialog

pub view Frame(children: view(), ...div) {
  <div class="app dark" ...>
    <header class="top-bar">
      <a class="wordmark" href="#">"Riffle " <span>"the Shredded Letter"</span></a>
    </header>
    children()
    <dialog.ConfirmDialog/>
  </div>
}
