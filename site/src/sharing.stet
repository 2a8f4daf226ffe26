// Sends a sale in a link. It goes after the "#", which a browser doesn't send to the page's host.
import browser
import codec
import json
import router
import widgets/dialog
import widgets/toasts
import ./desk
import ./rules/sale { Sale }

const marker = "sale="

// A link's sale, while the person is asked whether it should replace their own.
var incoming: Sale? = none

pub action copy_link() {
  skip if running

  (path, _) = router.url.cut('#')
  link = "{window.origin}{path}#{marker}{codec.base64_url(json.encode(desk.current))}"
  if await Clipboard.write(link) {
    toasts.show("Link copied. Anyone who has it can see these figures.", kind: :success)
  } else {
    toasts.show("This browser wouldn't copy the link.", kind: :error)
  }
}

task watch_address {
  restart on router.fragment()

  fragment = router.fragment()
  encoded = fragment.strip_prefix(marker) else return
  receive(encoded)

  // Otherwise a reload would bring the link's figures back over any changes.
  router.replace("#")
}

fn receive(encoded: Str) {
  @incoming = decode(encoded)
  if @incoming is none {
    toasts.show(
      "That link is damaged or cut short, so it wasn't opened.",
      kind: :error,
      duration: 0s,
    )
  } else if not desk.is_saved or @incoming == desk.current {
    accept()
  }
}

fn accept() {
  sale = @incoming.take() else return
  desk.open(sale, "Opened a shared sheet.")
}

fn decode(encoded: Str) -> Sale? {
  bytes = try codec.from_base64(encoded)
  Sale.read(try bytes.utf8())
}

// This isn't a `dialog.confirm`, which goes unanswered when a link is opened over the running page.
pub view SharedSheetQuestion() {
  if @incoming is not none {
    <dialog.AlertDialog
      class="confirm"
      aria-label="Open the shared sheet?"
      on.close={@incoming = none}
    >
      <h2>"Open the shared sheet?"</h2>
      <p>"It will replace the sheet that's saved in this browser."</p>
      <div class="confirm-buttons">
        <button on.click={@incoming = none}>"Keep mine"</button>
        <button class="primary" on.click={accept()}>"Open it"</button>
      </div>
    </dialog.AlertDialog>
  }
}
