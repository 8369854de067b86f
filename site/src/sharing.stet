// Ways to show a globe to a friend.
import browser
import icons { Icon }
import widgets/toasts
import ./stage

pub view Sharing() {
  <section class="sharing" aria-label="Share">
    <button class="small" on.click={stage.ask_for_postcard()}>
      <Icon name={icons.stamp}/>"Save a postcard"
    </button>
    <button class="small" on.click={copy_link()}><Icon name={icons.link}/>"Copy a link"</button>
  </section>
}

action copy_link() {
  skip if running

  if await Clipboard.write(window.location.href) {
    toasts.show("Copied. Whoever opens it gets this same city.")
  } else {
    toasts.show("This browser wouldn't copy it, but the page's address is the link.", kind: :error)
  }
}
