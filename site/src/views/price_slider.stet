// The slider under an offer's price, with the guard that lets a finger scroll past it.
import browser
import ../figures { short_dollars }
import ../rules/money { Amount, Usd, max_amount }

const notches = 100

// The slider's range is centered on the last price that came from anywhere else.
pub view PriceSlider(price: Amount, on.slide: Amount) {
  var slid_to: Amount? = none
  var slid_from = 0
  var finger = Finger.lifted
  live center = if @slid_to == price { @slid_from } else { price.to_int(:down) }
  live notch = notch_for(@center)
  live low = max(0, @center / @notch - notches / 2) * @notch

  fn slide(to: Int) {
    if not @finger.allows_slide() { return }
    amount = Amount.of(Usd(to)) else return
    (@slid_from, @slid_to) = (@center, amount)
    on.slide(amount)
  }

  // A very short swipe counts as a tap, so a finger's press mustn't be passed on as the mouse's.
  <input
    type="range"
    aria-label="Slide the price"
    aria-valuetext={short_dollars(price)}
    min={@low}
    max={min(@low + notches * @notch, max_amount.to_int(:down))}
    step={@notch}
    value={price.to_int(:down)}
    on.input={slide(value)}
    on.touchstart={@finger.follow(event.handle)}
    on.touchmove={@finger.follow(event.handle)}
    on.touchend={@finger.follow(event.handle)}
    on.touchcancel={@finger.follow(event.handle)}
    on.pointerdown={if event.touch { event.prevent_default() }}
  />
}

// With no price yet, the slider spans the first million.
table notch_for(price: Int) -> Int {
  1..=199_999         => 500
  200_000..=1_999_999 => 1000
  else                => 10_000
}

// A browser moves its slider to a finger as soon as that lands, even if it goes on to scroll. So a
// finger that has `landed` can't move the price until its first clear move shows that it's
// `dragging` sideways, and not `scrolling`. That's then settled until it's `lifted`.
type Finger = lifted | landed(x: F64, y: F64) | dragging | scrolling

// With no finger down, a slide comes from the mouse or a key.
fn Finger.allows_slide(self) -> Bool { self is :lifted | :dragging }

// A finger that has gone fewer pixels than this hasn't shown which way it's going.
const wobble = 10.0

// Takes in one of the slider's touch events.
fn Finger.follow(edit self, handle: EventHandle) {
  event = browser.event_of(handle)?.as<TouchEvent>() else panic("that isn't a touch")
  touch = event.target_touches.first() else {
    self = :lifted
    return
  }

  self = match self {
    _ if event.touches.size > 1 => :scrolling
    :lifted => :landed(touch.client_x, touch.client_y)
    :landed(x, y) => {
      (sideways, upright) = ((touch.client_x - x).abs(), (touch.client_y - y).abs())
      if max(sideways, upright) < wobble { return }
      if sideways > upright { :dragging } else { :scrolling }
    }
    :dragging | :scrolling => return
  }
}
