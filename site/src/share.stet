// A link to send to a friend, and the ways to copy it.
import browser
import icons { Icon }

pub view ShareLink(address: Href, caution: Str, children: view(), on.copied) {
  var notice = ""
  var this_page: Text = window.location.href.cut('#').0

  live link = "{@this_page}{address}"

  action copy_link() {
    skip if running

    is_copied = await Clipboard.write(@link)
    if is_copied { on.copied() }
    @notice = if is_copied {
      "Copied. Now paste it to your friend."
    } else {
      "This browser wouldn’t copy it, so select the link and copy it yourself."
    }
  }

  // Part of a link is no use, so this copies all of it, whatever is selected.
  fn copy_by_hand(event: TextEvent) {
    clipboard = browser.event_of(event.handle)?.as<ClipboardEvent>()?.clipboard_data else return
    clipboard.set_data("text/plain", @link)
    event.prevent_default()
    on.copied()
  }

  <label>
    "Link"
    <input readonly value={@link} on.copy={copy_by_hand(event)}/>
    <small>{caution}</small>
  </label>
  <button class="primary" autofocus on.click={copy_link()}>
    <Icon name={icons.link}/>"Copy the link"
  </button>
  children()
  <p class="copied" role="status">{@notice}</p>
}
