// Sends a sale in a link. It goes after the "#", which a browser doesn't send to the page's host.
import browser
import codec
import json
import router
import widgets/toasts
import ./desk
import ./replacing
import ./rules/sale { Sale }

const marker = "sale="

pub action copy_link() {
  skip if running

  (path, _) = router.url.cut('#')
  link = "{window.origin}{path}#{marker}{codec.base64_url(json.encode(desk.current))}"
  if await Clipboard.write(link) {
    toasts.show("Link copied. Anyone who has it can see these figures.", kind: :success)
  } else {
    toasts.show("This browser wouldn't copy the link.", kind: :error)
  }
}

task watch_address {
  restart on router.fragment()

  fragment = router.fragment()
  encoded = fragment.strip_prefix(marker) else return
  receive(encoded)

  // Otherwise a reload would bring the link's figures back over any changes.
  router.replace("#")
}

fn receive(encoded: Str) {
  match decode(encoded) {
    some(sale) => replacing.open(sale, "the shared sheet")
    none => toasts.show(
      "That link is damaged or cut short, so it wasn't opened.",
      kind: :error,
      duration: 0s,
    )
  }
}

fn decode(encoded: Str) -> Sale? {
  bytes = try codec.from_base64(encoded)
  Sale.read(try bytes.utf8())
}
