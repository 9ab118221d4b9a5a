// Copies a link to the plate, and opens one that's in the page's address.
import browser
import icons { Icon }
import router
import widgets/toasts
import ./link
import ./studio

pub view CopyLink() {
  <button on.click={await copy_link()}><Icon name={icons.link}/>"Copy link"</button>
}

// The plate goes after the #, which a browser never sends to a server.
fn copy_link() {
  (page, _) = window.location.href.cut('#')
  plate = link.encode(studio.plate)
  if await Clipboard.write("{page}#{plate}") {
    toasts.show("Copied. The link replays your scribble, and then the pendulums.", kind: :success)
  } else {
    toasts.show("This browser wouldn't copy the link.", kind: :error)
  }
}

task open_link {
  restart on router.fragment()

  if router.fragment().is_empty() { return }
  if link.decode(router.fragment()) is some(opened) {
    studio.show_link(opened)
  } else {
    toasts.show("That link's plate couldn't be read. It may have been cut short.", kind: :error)
  }
}
