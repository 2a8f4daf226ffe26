// Scrolling never changes the sheet.
import test_tabs { BrowserTab, css }
import ./reading { open_with }
import ./rules/helpers { plain_sale }

with test_tabs

const slider = "Slide the price"

fn open_phone() -> BrowserTab {
  tab = open_with(plain_sale(), has_touch: true)
  tab.resize(390, 844)
  tab
}

test "a swipe up from the slider's track or its handle only scrolls" {
  tab = open_phone()
  before = tab.bounding_box(slider)
  (x, y) = (before.width * each(0.9, 0.1, 0.5), before.height / 2.0)
  tab.finger_down(slider, x, y)
  tab.finger_move(slider, x, y - 250.0)
  tab.finger_up()
  expect tab.bounding_box(slider).y < before.y - 200.0
  expect tab.value("Sale price") == "525,000" and tab.is_disabled("Undo")
  tab.reload()
  expect tab.value("Sale price") == "525,000"
}

test "dragging the slider's handle to the right raises the price, as one step of Undo" {
  tab = open_phone()
  box = tab.bounding_box(slider)
  tab.finger_down(slider, box.width / 2.0, box.height / 2.0)
  tab.finger_move(slider, box.width, box.height / 2.0)
  tab.finger_up()
  expect tab.value("Sale price") == "575,000"
  tab.click("Undo")
  expect tab.value("Sale price") == "525,000" and tab.is_disabled("Undo")
}
