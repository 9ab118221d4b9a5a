// Copies a link to the plate, keeps that link in the page's address, and opens any other that's put
// there.
import browser
import icons { Icon }
import router
import widgets/toasts
import ./link
import ./plate { Plate }
import ./studio

const last_fragment_key = "last fragment"

pub view CopyLink() {
  <button on.click={await copy_link()}><Icon name={icons.link}/>"Copy link"</button>
}

// The plate goes after the #, which a browser never sends to a server.
fn copy_link() {
  (page, _) = window.location.href.cut('#')
  plate = link.encode(studio.plate)
  if await Clipboard.write("{page}#{plate}") {
    toasts.show("Copied. The link replays your scribble, and then the pendulums.", kind: :success)
  } else {
    toasts.show("This browser wouldn't copy the link.", kind: :error)
  }
}

// A browser limits how often its address changes, so after a long drag of a slider the router holds
// one back for a moment. A reload meanwhile starts from the address before, and this corrects it.
task catch_up_after_reload {
  last = Storage.get(:tab, last_fragment_key)
  if last is some(fragment) and fragment != router.fragment() and was_reloaded() {
    router.replace("#{fragment}")
  }

  // It's stored only while the page is away, so that it can't go stale.
  loop {
    _ = Storage.set(:tab, last_fragment_key, none)
    await Window.wait_for(["pagehide"])
    _ = Storage.set(:tab, last_fragment_key, router.fragment())
    await Window.wait_for(["pageshow"])
  }
}

fn was_reloaded() -> Bool {
  visit = window.performance.get_entries_by_type("navigation").first() else return false
  visit.as<PerformanceNavigationTiming>()?.type == :reload
}

// The fragment that was last read or written, and the plate that a visit to it would show.
var known_fragment = ""
var addressed_plate = studio.opening_plate

// A reload opens the address like any other link. One task both reads and writes it, so that a link
// is always opened before it's written over.
task keep_address {
  restart on router.fragment(), studio.plate

  if router.fragment() != @known_fragment {
    @known_fragment = router.fragment()
    @addressed_plate = open_link(@known_fragment) else studio.opening_plate
  }

  if @addressed_plate == studio.plate { return }
  @addressed_plate = studio.plate
  @known_fragment = link.encode(studio.plate)
  router.replace("#{@known_fragment}")
}

// Puts a link's plate on the table, and gives it back.
fn open_link(fragment: Str) -> Plate? {
  if fragment.is_empty() { return none }
  opened = link.decode(fragment) else {
    toasts.show("That link's plate couldn't be read. It may have been cut short.", kind: :error)
    return none
  }

  studio.show_link(opened)
  opened.plate
}
