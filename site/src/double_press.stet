// Drops the rest of a double click or tap whose first press has closed something.
//
// Stet drops the second click by itself, but a slider, a field or a select acts before that, as the
// button goes down.
import browser

// The second press of two is this soon after the first, and within this many pixels of it.
const soon = 500ms
const mouse_reach = 10.0
const finger_reach = 40.0

// `shown` has each dialog and menu that was open then, and any toast that was pressed.
data Press {
  place: browser.PointerEvent?,
  time: MonotonicTime,
  shown: List<Element>,
  has_picked: Bool = false,
}

var latest: Press? = none

// The press before the one that's under way, if it closed something.
var closer: Press? = none
var is_dropping = false

// The listeners last as long as the element whose `on.mount` calls this.
pub fn listen() {
  window.on_pointerdown(event => begin(event), capture: true)
  window.on_mousedown(event => go_on(event), capture: true)
  window.on_click(event => go_on(event), capture: true)
  window.on_change(event => note_pick(event), capture: true)
  window.on_pointermove(event => note_place(event), capture: true)
  window.on_keyup(_ => @latest = none, capture: true)
}

fn begin(event: browser.PointerEvent) {
  @closer = if @latest?.has_closed() == true { @latest } else { none }
  @is_dropping = false
  var shown = document.query_selector_all("dialog[open], [role=menu]")
  if event.target_element?.closest(".toast") is some(toast) { shown.push(toast) }
  @latest = Press { place: event, time: Clock.monotonic(), shown }
  if @closer is some(closer) and Clock.monotonic() - closer.time < soon { drop_if_near(event) }
}

// `detail` counts clicks by the device's own setting, which may allow a slower double. It's 0 for a
// key.
fn go_on(event: MouseEvent) {
  if event.detail > 1 or (event.detail == 1 and @is_dropping) { drop_if_near(event) }
}

fn drop_if_near(event: MouseEvent) {
  if not @is_dropping and @closer?.is_near(event) != true { return }
  (@latest, @is_dropping) = (@closer, true)
  event.prevent_default()
  event.stop_propagation()
}

// A pick closes a select's or a date's own menu. The page doesn't see that click, so it only learns
// where that was from the pointer's next move.
fn note_pick(event: Event) {
  field = event.target_element else return
  if @latest is none or not field.matches("select, [type=date]") or not event.is_trusted { return }
  @latest = Press { place: none, time: Clock.monotonic(), shown: [], has_picked: true }
}

fn note_place(event: browser.PointerEvent) {
  if edit @latest is some(press) and press.place is none { press.place = event }
}

fn Press.has_closed(self) -> Bool { @has_picked or @shown.any(it => not it.is_connected) }

fn Press.is_near(self, event: MouseEvent) -> Bool {
  place = @place else return true
  reach = if place.pointer_type == "mouse" { mouse_reach } else { finger_reach }
  max((event.client_x - place.client_x).abs(), (event.client_y - place.client_y).abs()) <= reach
}
