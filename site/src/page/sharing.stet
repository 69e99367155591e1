// Copies a link to both outfits and the size, and says when one that was followed is damaged.
import browser
import icons { Icon }
import router
import widgets/toasts
import ../rules/link
import ./wardrobe { Lane }

task report_damage {
  for lane in Lane.all {
    if router.query(lane.name) is some(text) and link.parse(text) is none {
      toasts.show("The link’s {lane.name} skirt couldn’t be read, so here is {lane.usual.label}.")
    }
  }

  if router.query("size") is some(text) and link.parse_size(text) is none {
    toasts.show("The link’s size couldn’t be read, so here is the standard size.")
  }
}

action copy_link() {
  skip if running

  // The address names no skirts until one has been changed.
  router.replace(wardrobe.address_of(wardrobe.outfits, wardrobe.size))
  if await Clipboard.write("{window.origin}{router.url}") {
    toasts.show("A link to both skirts has been copied.", kind: :success)
  } else {
    toasts.show("This browser wouldn’t copy it, but the link is in the address bar.")
  }
}

pub view ShareButton() {
  <button on.click={copy_link()}><Icon name={icons.link}/>"Copy link"</button>
}
