import test_tabs { css, open_tab, role, wait }
import ../page_helpers { kept, open_with, sheet_row, total_cells }
import ../rules/helpers { plain_sale }

with test_tabs

test "a new price moves that offer's lines, and no other's" {
  tab = open_tab("/")
  tab.type("Sale price", "$550,000")
  expect sheet_row(tab, "Listing agent") == ["−$15,125.00", "−$14,712.50", "−$14,272.50"]
  expect tab.texts(role(:tab))
    == ["Okafor $242,471.47", "Lindqvist $214,306.05", "Reyes $220,120.13"]
  tab.reload()
  expect kept(tab) == "$242,471.47"
}

test "the slider moves the price, and its range follows a typed one" {
  tab = open_tab("/")
  tab.type("Slide the price", "550000")
  expect tab.value("Sale price") == "550,000" and kept(tab) == "$242,471.47"
  expect tab.attribute("Slide the price", "min") == "475000"
  tab.type("Sale price", "900000")
  expect tab.attribute("Slide the price", "min") == "850000"
  expect tab.value("Slide the price") == "900000"
}

test "the slider's notch and range suit the price that was typed" {
  (typed, after_each_key) = each<(Text, List<Text>)>(
    ("150,000", ["150,500", "175,000", "125,000"]),
    ("2,500,000", ["2,510,000", "3,000,000", "2,000,000"]),
    ("", ["10,000", "1,000,000", ""]),
  )

  tab = open_with(plain_sale())
  _ = tab.bounding_box("Slide the price")  // This moves the test to a real browser.
  tab.type("Sale price", typed)
  for i, key in ["right", "end", "home"] {
    tab.press_in("Slide the price", key)
    expect tab.value("Sale price") == after_each_key[i]
  }
}

test "moves of the slider that follow one another are one step of Undo, even after a pause" {
  tab = open_with(plain_sale())
  _ = tab.bounding_box("Slide the price")  // This moves the test to a real browser.
  tab.press_in("Slide the price", "right")
  wait(2s)
  tab.press_in("Slide the price", "right")
  expect tab.value("Sale price") == "527,000" and kept(tab) == "$200,650.00"
  tab.click("Undo")
  expect tab.value("Sale price") == "525,000" and tab.is_disabled("Undo")
}

test "a later closing turns the prepaid dues around" {
  tab = open_tab("/")
  tab.type("Closing day", "2027-05-10")
  expect sheet_row(tab, "HOA dues")[0] == "−$52.83 seller owes 9 days"
  expect kept(tab) == "$217,554.38"
}

test "each term goes to its own line, and a blank one is zero" {
  tab = open_tab("/")
  tab.click("Lindqvist $214,306.05")
  tab.type("Buyer's agent", "1")
  tab.type("Repair credit", "")
  tab.type("Closing cost help", "250.5")
  expect sheet_row(tab, "Buyer's agent")[1] == "−$5,350.00 1%"
  expect sheet_row(tab, "Repair credit") == ["−$3,500.00", "—", "—"]
  expect sheet_row(tab, "Closing cost help") == ["—", "−$250.50", "—"]
}

test "there are from one to three offers, and a new one starts from the chosen one's terms" {
  tab = open_tab("/")
  expect not tab.is_visible("Add offer")
  tab.click("Remove this offer")
  tab.click("Remove this offer")
  expect not tab.is_visible("Remove this offer")
  tab.click("Add offer")
  expect tab.is_focused("Buyer's name")
  tab.type("Buyer's name", "Chen")
  tab.click("Add offer")
  expect tab.texts(css(".sheet th")) == ["Item", "Reyes", "Chen", "Offer 2"]
  expect total_cells(tab) == ["$220,120.13", "$220,120.13", "$220,120.13"]
}

test "a double click removes just one offer" {
  tab = open_tab("/")

  // In the same month as the next offer, so that its button comes up in the same place.
  tab.type("Closing day", "2027-05-10")
  tab.double_click("Remove this offer")
  expect tab.count(role(:tab)) == 2
}
