import test_tabs { BrowserTab, wait }
import ./page_helpers { kept, link_to, open_with }
import ./rules/helpers { equity_sale, plain_sale }

with test_tabs

const slider = "Slide the price"

// Returns a point that's on both the button and the slider behind it, from the target's corner.
fn shared_point(tab: BrowserTab, button: Str, target: Str) -> (F64, F64) {
  (front, back) = (tab.bounding_box(button), tab.bounding_box(slider))
  expect front.overlaps(back)
  y = (max(front.y, back.y) + min(front.y + front.height, back.y + back.height)) / 2.0
  corner = tab.bounding_box(target)
  (front.x + front.width / 2.0 - corner.x, y - corner.y)
}

test "a double click on Keep mine leaves the slider behind it alone, and a later click moves it" {
  tab = open_with(plain_sale())
  tab.resize(800, 1050)
  tab.click("New")
  tab.click("Blank sheet")
  wait(1s)
  (x, y) = shared_point(tab, "Keep mine", "Keep mine")
  (slider_x, slider_y) = shared_point(tab, "Keep mine", slider)
  tab.point_at("Keep mine", x, y)
  tab.double_click("Keep mine")
  expect tab.value("Sale price") == "525,000" and tab.is_disabled("Undo")
  wait(1s)
  tab.point_at(slider, slider_x, slider_y)
  tab.pointer_down()
  tab.pointer_up()
  expect tab.value("Sale price") != "525,000"
}

test "a double tap on Open it leaves the slider behind it alone" {
  tab = open_with(plain_sale(), has_touch: true)
  tab.resize(820, 1180)
  tab.visit(link_to(equity_sale()))
  taps = ["Open it", slider].map(target => (target, shared_point(tab, "Open it", target)))
  for (target, (x, y)) in taps {
    tab.finger_down(target, x, y)
    tab.finger_up()
  }

  expect tab.value("Sale price") == "525,000" and kept(tab) == "$408,750.00"
}
