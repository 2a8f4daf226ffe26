// Tells a finger that's dragging a control sideways from one that's scrolling the page.
import browser

pub type Finger = lifted | landed(x: F64, y: F64) | dragging | scrolling

// A finger that has gone fewer pixels than this hasn't shown which way it's going.
const wobble = 10.0

// Takes in one of the control's touch events. A finger's first clear move decides what it's doing.
pub fn Finger.follow(edit self, handle: EventHandle) {
  event = browser.event_of(handle)?.as<TouchEvent>() else panic("that isn't a touch")
  touch = event.target_touches.first() else {
    self = :lifted
    return
  }

  self = match self {
    _ if event.touches.size > 1 => :scrolling
    :lifted => :landed(touch.client_x, touch.client_y)
    :landed(x, y) => {
      (sideways, upright) = ((touch.client_x - x).abs(), (touch.client_y - y).abs())
      if max(sideways, upright) < wobble { return }
      if sideways > upright { :dragging } else { :scrolling }
    }
    :dragging | :scrolling => return
  }
}
