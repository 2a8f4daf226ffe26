// What a finger does to the slider is tested in scrolling.tests.
import test_tabs { open_tab, wait }
import ../page_helpers { kept, open_with }
import ../rules/helpers { plain_sale }

with test_tabs

test "the slider moves the price, and its range follows a typed one" {
  tab = open_tab("/")
  tab.type("Slide the price", "550000")
  expect tab.value("Sale price") == "550,000" and kept(tab) == "$242,471.47"
  expect tab.attribute("Slide the price", "min") == "475000"
  tab.type("Sale price", "900000")
  expect tab.attribute("Slide the price", "min") == "850000"
  expect tab.value("Slide the price") == "900000"
}

test "the slider's notch and range suit the price that was typed" {
  (typed, after_each_key) = each<(Text, List<Text>)>(
    ("150,000", ["150,500", "175,000", "125,000"]),
    ("2,500,000", ["2,510,000", "3,000,000", "2,000,000"]),
    ("", ["10,000", "1,000,000", ""]),
  )

  tab = open_with(plain_sale())
  _ = tab.bounding_box("Slide the price")  // This moves the test to a real browser.
  tab.type("Sale price", typed)
  for i, key in ["right", "end", "home"] {
    tab.press_in("Slide the price", key)
    expect tab.value("Sale price") == after_each_key[i]
  }
}

test "moves of the slider that follow one another are one step of Undo, even after a pause" {
  tab = open_with(plain_sale())
  _ = tab.bounding_box("Slide the price")  // This moves the test to a real browser.
  tab.press_in("Slide the price", "right")
  wait(2s)
  tab.press_in("Slide the price", "right")
  expect tab.value("Sale price") == "527,000" and kept(tab) == "$200,650.00"
  tab.click("Undo")
  expect tab.value("Sale price") == "525,000" and tab.is_disabled("Undo")
}
