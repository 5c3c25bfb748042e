// A sea travels in a link's fragment, which no server sees.
import browser
import router
import widgets/toasts
import ./navigation
import ./rules/own_sea { BadLink, OwnSea, explain_bad_link }

const marker = "sea="

var origin = window.origin

pub fn link_to(sea: OwnSea) -> Text { "{@origin}/#{marker}{sea.code()}" }

pub action copy_link(sea: OwnSea) {
  skip if running

  if await Clipboard.write(link_to(sea)) {
    toasts.show("The link is copied.", kind: :success)
  } else {
    toasts.show(
      "This browser wouldn't copy it. Select the link, and copy it yourself.",
      kind: :error,
    )
  }
}

// Opens the sea that's in the page's address, and returns whether there was one to open.
pub fn follow() -> Bool {
  fragment = router.fragment()
  is_cut_in_marker = not fragment.is_empty() and marker.starts_with(fragment)
  code = if is_cut_in_marker { "" } else { fragment.strip_prefix(marker) else return false }

  // Otherwise a reload would come back to this sea, whatever had been played since.
  router.replace("/")
  sea = OwnSea.from_code(code) catch fault {
    refuse(fault)
    return false
  }

  refuse.stop()
  navigation.open_linked_sea(sea)
  true
}

// A toast that has a button goes when the action that's waiting on it is stopped or restarted.
action refuse(fault: BadLink) {
  restart if running

  _ = await toasts.show_with_button(explain_bad_link(fault), "OK", kind: :error, duration: 0s)
}
