// Copies a link to the round that's being played.
import browser
import icons { Icon }
import widgets/toasts
import ./session

action copy_link() {
  skip if running

  link = "{window.location.origin}{window.location.pathname}{session.challenge.query()}"
  if await Clipboard.write(link) {
    toasts.show("Copied a link to these six flights.", kind: :success)
  } else {
    toasts.show("This browser wouldn't copy the link, which is {link}", duration: 0s)
  }
}

pub view ShareButton() {
  <button on.click={copy_link()}><Icon name={icons.link}/>"Challenge a friend"</button>
}
