// The warning that's drawn while this tab has changes that couldn't be saved. It's the page's own,
// since a slot's notice can't be brought back once it's dismissed.
var is_dismissed = false

internal fn renew() { @is_dismissed = false }

pub view UnsavedWarning() {
  if not @is_dismissed {
    <p class="unsaved" role="alert">
      <span>"Your changes couldn't be saved on this device."</span>
      <button on.click={@is_dismissed = true}>"Dismiss"</button>
    </p>
  }
}
