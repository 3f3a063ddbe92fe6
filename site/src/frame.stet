// What surrounds every screen.
import icons { Icon }
import router
import widgets/dialog

pub view Frame(children: view(), ...div) {
  <div class="app dark" ...>
    <header class="top-bar">
      <a class="wordmark" href="#">"Riffle " <span>"the Shredded Letter"</span></a>
      if router.fragment() != "mailbag" {
        <a class="button" href="#mailbag" aria-label="Mailbag">
          <Icon name={icons.mails}/><span class="wide-only">"Mailbag"</span>
        </a>
      }
      if router.fragment() != "write" {
        <a class="button" href="#write" aria-label="Write a letter">
          <Icon name={icons.pen_line}/><span class="wide-only">"Write a letter"</span>
        </a>
      }
    </header>
    children()
    <dialog.ConfirmDialog/>
  </div>
}
