import widgets/dialog
import ./letters/mailbag { mailbag }
import ./play/play { Play }

view Page() {
  <div class="app dark">
    <header class="top-bar">
      <a class="wordmark" href="#">"Riffle " <span>"the Shredded Letter"</span></a>
    </header>
    <Play letter={mailbag[0]}/>
    <dialog.ConfirmDialog/>
  </div>
}
