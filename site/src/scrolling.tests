// Scrolling never changes the sheet.
import test_tabs { BrowserTab, becomes_true }
import ./page_helpers { open_with }
import ./rules/helpers { plain_sale }

with test_tabs

const slider = "Slide the price"

fn open_phone() -> BrowserTab {
  tab = open_with(plain_sale(), has_touch: true)
  tab.resize(390, 844)
  tab
}

test "a swipe up from the slider's track or its handle only scrolls" {
  tab = open_phone()
  before = tab.bounding_box(slider)
  (x, y) = (before.width * each(0.9, 0.1, 0.5), before.height / 2.0)
  tab.finger_down(slider, x, y)
  tab.finger_move(slider, x, y - 250.0)
  tab.finger_up()
  expect becomes_true(1s, () => tab.bounding_box(slider).y < before.y)
  expect tab.value("Sale price") == "525,000" and tab.is_disabled("Undo")
  tab.reload()
  expect tab.value("Sale price") == "525,000"
}

test "dragging the slider's handle to the right raises the price, as one step of Undo" {
  tab = open_phone()
  box = tab.bounding_box(slider)
  tab.finger_down(slider, box.width / 2.0, box.height / 2.0)
  tab.finger_move(slider, box.width, box.height / 2.0)
  tab.finger_up()
  expect tab.value("Sale price") == "575,000"
  tab.click("Undo")
  expect tab.value("Sale price") == "525,000" and tab.is_disabled("Undo")
}

// Swipes from a point that's a percentage of the way across the target. For each 100 pixels that
// the finger goes up or down, it goes `drift` toward the target's far side.
fn swipe(tab: BrowserTab, target: Str, across: Int, down: F64, drift: Int = 0) {
  box = tab.bounding_box(target)
  (x, y) = (box.width * F64(across) / 100.0, box.height / 2.0)
  sideways = down.abs() * F64(if across < 50 { drift } else { -drift }) / 100.0
  tab.finger_down(target, x, y)
  tab.finger_move(target, x + sideways, y + down)
  tab.finger_up()
}

test "scrolling from any control changes nothing, by finger or by wheel" {
  set_time_limit(2m)
  tab = open_phone()
  saved = tab.stored(:local, "sale")
  for target in [
    "Address of the home", "Sale price", slider, "Closing day", "Jul 20, no change", "Buyer's name",
    "Buyer's agent", "Repair credit", "Closing cost help", "%", "Remove this offer",
    "Seller's goal", "In steps of", "Use this price for Baker", "The closing day belongs to",
  ] {
    tab.focus(target)
    swipe(tab, target, 30, if tab.bounding_box(target).y < 400.0 { 120.0 } else { -120.0 })
    for turn in [120.0, -120.0] {
      tab.scroll_by(target, 0.0, turn)
      expect tab.stored(:local, "sale") == saved and tab.is_disabled("Undo")
    }
  }
}

test "no swipe up or down moves the price or the handle, however short or slanted" {
  set_time_limit(3m)
  tab = open_phone()
  saved = tab.stored(:local, "sale")
  tab.scroll_by(slider, 0.0, 300.0)

  // 52% of the way across is on the handle, but off its middle.
  for across in [1, 52, 99] {
    for drift in [0, 60, 100] {
      for down in [0.0, -12.0, 12.0, -180.0, 180.0] {
        swipe(tab, slider, across, down, drift: drift)
        expect tab.stored(:local, "sale") == saved and tab.value(slider) == "525000"
      }
    }
  }

  expect tab.is_disabled("Undo")
}

test "after a swipe, the keys, the mouse and a finger still move the price" {
  tab = open_phone()
  box = tab.bounding_box(slider)
  swipe(tab, slider, 90, each(-100.0, 0.0))
  tab.press_in(slider, "right")
  expect tab.value("Sale price") == "526,000"
  swipe(tab, slider, 90, -100.0)
  tab.point_at(slider, 1.0, box.height / 2.0)
  tab.pointer_down()
  tab.pointer_up()
  expect tab.value("Sale price") == "475,000"
  swipe(tab, slider, 90, -100.0)
  tab.finger_down(slider, 8.0, box.height / 2.0)
  tab.finger_move(slider, box.width, box.height / 2.0 - 60.0)
  tab.finger_up()
  expect tab.value("Sale price") == "575,000"
}
