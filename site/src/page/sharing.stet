// Keeps both outfits in the page's address, so that a reload or a link brings them back.
import browser
import icons { Icon }
import router
import widgets/toasts
import ../rules/link
import ./wardrobe { Lane }

task report_damage {
  for lane in Lane.all {
    if router.query(lane.name) is some(text) and link.parse(text) is none {
      toasts.show("The link’s {lane.name} skirt couldn’t be read, so here is {lane.usual.label}.")
    }
  }
}

// Browsers limit how often an address may change, so this waits for a slider to pause.
task follow_outfits {
  restart on wardrobe.outfits

  await sleep(300ms)
  write_address()
}

fn write_address() {
  router.replace("?left={link.write(wardrobe.outfits[0])}&right={link.write(wardrobe.outfits[1])}")
}

action copy_link() {
  skip if running

  write_address()
  if await Clipboard.write(window.location.href) {
    toasts.show("A link to both skirts has been copied.", kind: :success)
  } else {
    toasts.show("This browser wouldn’t copy it, but the link is in the address bar.")
  }
}

pub view ShareButton() {
  <button on.click={copy_link()}><Icon name={icons.link}/>"Copy link"</button>
}
