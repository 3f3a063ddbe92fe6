// What surrounds every screen.
import icons { Icon }
import router
import widgets/dialog
import ./help { Help }
import ./saving/preferences
import ./saving/saved
import ./saving/warning { UnsavedWarning }

pub view Frame(children: view(), ...div) {
  var shows_help = false

  <div class="app dark" ...>
    <header class="top-bar">
      <a class="wordmark" href="#" aria-label="Riffle the Shredded Letter">
        "Riffle " <span>"the Shredded Letter"</span>
      </a>
      if router.fragment() != "mailbag" {
        <a class="button" href="#mailbag" aria-label="Mailbag">
          <Icon name={icons.mails}/><span class="wide-only">"Mailbag"</span>
        </a>
      }
      if router.fragment() != "write" {
        <a class="button" href="#write" aria-label="Write a letter">
          <Icon name={icons.pen_line}/><span class="wide-only">"Write a letter"</span>
        </a>
      }
      <button
        class="icon"
        aria-label="Sound"
        aria-pressed={preferences.plays_sound}
        on.click={preferences.toggle_sound()}
      >
        <Icon name={if preferences.plays_sound { icons.volume_2 } else { icons.volume_x }}/>
      </button>
      <button class="icon" aria-label="How to play" on.click={@shows_help = true}>
        <Icon name={icons.circle_help}/>
      </button>
    </header>
    if saved.has_unsaved_changes { <UnsavedWarning/> }
    children()
    if @shows_help { <Help on.close={@shows_help = false}/> }
    <dialog.ConfirmDialog/>
  </div>
}
