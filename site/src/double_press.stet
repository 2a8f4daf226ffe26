// Drops the rest of a double click or tap whose first press has closed something.
//
// Stet drops the second click by itself, but a slider, a field or a select acts before that, as the
// button goes down. So this listens on the window, ahead of every control, and relies on a press
// coming as these events, in this order:
//
// 1. `pointerdown`, as the button or the finger goes down. Whatever the last press closed has left
//    the page by now. A press that's both soon after that one and near it is dropped from here on.
// 2. `mousedown`, at once for a mouse, and as a finger lifts. It's the first to have the device's
//    own count of clicks, so a double that's slower than `soon` is dropped from here on.
// 3. `click`, as the button or the finger comes up. It comes even if the others were dropped.
import browser

// The second press of two is this soon after the first, and within this many pixels of it.
const soon = 500ms
const mouse_reach = 10.0
const finger_reach = 40.0

// `shown` has each dialog and menu that was open as it began, and any toast that was pressed.
data Press { time: MonotonicTime, place: browser.PointerEvent, shown: List<Element> }

// When and where something was closed. `note_pick` says why the place may not be known.
data Dismissal { time: MonotonicTime, place: browser.PointerEvent? }

// What the pointer did last, since any key. A press may yet turn out to have closed something.
type Latest = nothing | press(Press) | dismissal(Dismissal)

// What's been decided of the press that's under way. It's a suspect if it follows a dismissal.
type Verdict = allowed | suspect(Dismissal) | dropped(Dismissal)

var latest = Latest.nothing
var verdict = Verdict.allowed

// The listeners last as long as the element whose `on.mount` calls this.
pub fn listen() {
  window.on_pointerdown(event => judge_by_time(event), capture: true)
  window.on_mousedown(event => judge_by_count(event), capture: true)
  window.on_click(event => judge_by_count(event), capture: true)
  window.on_change(event => note_pick(event), capture: true)
  window.on_pointermove(event => note_place_of_pick(event), capture: true)
  window.on_keyup(_ => @latest = :nothing, capture: true)
}

fn judge_by_time(event: browser.PointerEvent) {
  @verdict = if @latest.as_dismissal() is some(first) { :suspect(first) } else { :allowed }
  @latest = :press(press_of(event))
  if @verdict is :suspect(first) and first.is_recent() and first.is_near(event) {
    drop(event, first)
  }
}

// `detail` is the count of clicks. It's 0 for a click that's made by a key, which is never dropped.
fn judge_by_count(event: MouseEvent) {
  match @verdict {
    :dropped(first) if event.detail > 0 => drop(event, first)
    :suspect(first) if event.detail > 1 and first.is_near(event) => drop(event, first)
    else => {}
  }
}

// The dismissal becomes the latest again, so that a third press is judged against it too.
fn drop(event: MouseEvent, take first: Dismissal) {
  (@verdict, @latest) = (:dropped(first), :dismissal(first))
  event.prevent_default()
  event.stop_propagation()
}

// A pick closes a select's or a date's own menu. The page doesn't see that click, but only the
// `change` that follows it, and it learns where that was from the pointer's next move.
fn note_pick(event: Event) {
  field = event.target_element else return
  if @latest is not :nothing and field.matches("select, [type=date]") and event.is_trusted {
    @latest = :dismissal(Dismissal { time: Clock.monotonic(), place: none })
  }
}

fn note_place_of_pick(event: browser.PointerEvent) {
  if edit @latest is :dismissal(pick) and pick.place is none { pick.place = event }
}

fn press_of(event: browser.PointerEvent) -> Press {
  var shown = document.query_selector_all("dialog[open], [role=menu]")
  if event.target_element?.closest(".toast") is some(toast) { shown.push(toast) }
  Press { time: Clock.monotonic(), place: event, shown }
}

fn Latest.as_dismissal(self) -> Dismissal? {
  match self {
    :dismissal(dismissal) => dismissal
    :press(press) if press.shown.any(it => not it.is_connected) => Dismissal {
      time: press.time,
      place: press.place,
    }
    else => none
  }
}

fn Dismissal.is_recent(self) -> Bool { Clock.monotonic() - @time < soon }

// If the pointer hasn't moved since a pick, then it's still where that was.
fn Dismissal.is_near(self, event: MouseEvent) -> Bool {
  place = @place else return true
  reach = if place.pointer_type == "mouse" { mouse_reach } else { finger_reach }
  max((event.client_x - place.client_x).abs(), (event.client_y - place.client_y).abs()) <= reach
}
