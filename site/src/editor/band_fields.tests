import json
import test_tabs { BrowserTab, css, role }
import ../page_helpers { open_with, refusal, sheet_row, terms_of }
import ../rules/helpers { city_sale, plain_sale, ten_bands }
import ../rules/sale { Sale }

with test_tabs

const city_terms = "1% up to $500,000, then 1.425%, on the whole price"
const city_tax: List<Text> = ["−$5,000.00", "−$7,139.25", "−$7,267.50"]

// Opens the Listing agent's form, and fills in 7% up to $100,000, then 2.5%, by slices.
fn enter_agent_bands(tab: BrowserTab) {
  tab.click("Edit Listing agent")
  tab.type("Charged as", "By price bands")
  tab.type("Band 1 rate", "7")
  tab.type("Band 1 limit", "100,000")
  tab.type("Band 2 rate", "2.5")
}

test "a tax by bands is added, and its form opens as it was saved" {
  tab = open_with(Sale { ..city_sale(), home: plain_sale().home })
  tab.click("Add a tax or fee")
  tab.type("Name", "City tax")
  tab.type("Charged as", "By price bands")
  tab.click("One rate on the whole price")
  tab.type("Band 1 rate", "1")
  tab.type("Band 1 limit", "500000")
  tab.type("Band 2 rate", "1.425")
  tab.click("Save")
  expect sheet_row(tab, "City tax") == city_tax and terms_of(tab, "City tax") == city_terms

  tab.reload()
  tab.click("Edit City tax")
  expect tab.value("Band 1 limit") == "500,000" and tab.is_checked("One rate on the whole price")
  tab.click("Save")
  expect not tab.is_visible(role(:dialog)) and tab.is_disabled("Undo")
}

test "a tax can go by slices, is rounded once, and each save is a step of Undo" {
  tab = open_with(city_sale())
  tab.click("Edit City tax")
  tab.click("Each rate on its own slice")
  tab.click("Save")
  expect sheet_row(tab, "City tax") == ["−$5,000.00", "−$5,014.25", "−$5,142.50"]
  expect terms_of(tab, "City tax") == "1% up to $500,000, then 1.425%, each on its own slice"

  tab.click("Edit City tax")
  tab.type("Band 1 rate", "0.5")
  tab.type("Band 1 limit", "100,001")
  tab.type("Band 2 rate", "1.5")
  tab.click("Save")
  expect sheet_row(tab, "City tax")[0] == "−$6,499.99"

  tab.click("Undo")
  tab.click("Undo")
  expect sheet_row(tab, "City tax") == city_tax and terms_of(tab, "City tax") == city_terms
}

test "a commission's rate can fall by slices" {
  tab = open_with(city_sale())
  enter_agent_bands(tab)
  tab.click("Save")
  expect sheet_row(tab, "Listing agent") == ["−$17,000.00", "−$17,025.00", "−$17,250.00"]
  expect tab.texts(css(".goal strong")) == ["$506,100", "$506,100", "$506,100"]
}

// Returns why the form isn't saved. It has to keep the rates that `enter_agent_bands` typed.
fn try_saving_agent_bands(tab: BrowserTab) -> List<Text> {
  reasons = refusal(tab, "Save")
  expect tab.value("Band 1 rate") == "7" and tab.value("Band 2 rate") == "2.5"
  reasons
}

test "bands that break a rule are refused, and what was typed is kept" {
  tab = open_with(city_sale())
  enter_agent_bands(tab)
  tab.click("Save")
  tab.click("Edit Listing agent")
  tab.click("One rate on the whole price")
  expect try_saving_agent_bands(tab)
    == ["On the whole price, a rate can't be lower than the one before."]
  expect tab.is_checked("One rate on the whole price")

  tab.click("Each rate on its own slice")
  for limit in ["0", "1,000,000,000", ""] {
    tab.type("Band 1 limit", limit)
    expect try_saving_agent_bands(tab)
      == ["Band 1 needs a limit that's above $0 and below $1 billion."]
    expect tab.value("Band 1 limit") == limit
  }

  tab.type("Band 1 limit", "100,000")
  tab.click("Add a band")
  tab.type("Band 3 rate", "2")
  for limit in ["100,000", "99,999.99"] {
    tab.type("Band 2 limit", limit)
    expect try_saving_agent_bands(tab) == ["Each limit has to be higher than the one before."]
  }

  for rate in ["101", ""] {
    tab.type("Band 3 rate", rate)
    expect try_saving_agent_bands(tab).is_empty()
      and tab.count(css(".band:last-of-type .field-error")) == 1
  }
}

test "there are 2 to 10 bands, and removing one leaves the others as they were typed" {
  tab = open_with(city_sale())
  tab.click("Edit City tax")
  expect tab.is_disabled("Remove band 1") and tab.is_disabled("Remove band 2")
  for number in 3..=10 {
    tab.click("Add a band")
    expect tab.is_focused("Band {number - 1} limit")
    tab.type("Band {number - 1} limit", "{500_000 + number}")
    tab.type("Band {number} rate", "{number}")
  }

  expect tab.is_disabled("Add a band")
  tab.click("Save")
  expect sheet_row(tab, "City tax") == ["−$5,000.00", "−$50,100.00", "−$51,000.00"]

  tab.click("Edit City tax")
  tab.type("Band 4 limit", "500,005.50")
  for number in [10, 7, 6, 5, 3, 1] { tab.click("Remove band {number}") }
  tab.click("Save")
  expect terms_of(tab, "City tax")
    == "1.425% up to $500,003, then 4% up to $500,005.50, then 8% up to $500,009, then 9%, on the whole price"
}

test "on a phone, the longest form fits, and shows why it isn't saved wherever it's scrolled to" {
  var sale = city_sale()
  sale.home.costs[1].basis = :by_bands(ten_bands())
  tab = open_with(sale)
  tab.resize(360, 640)
  tab.click("Edit City tax")
  expect not tab.overflows_horizontally(role(:dialog))
  if each(true, false) {
    tab.type("Band 1 limit", "0")
    tab.press("enter")
  } else {
    sale.home.costs[1].name = "Town tax"
    tab.store(:local, "sale", json.encode(sale))
    tab.click("Save")
  }

  (message, dialog) = (tab.bounding_box(css(".editor .alert")), tab.bounding_box(role(:dialog)))
  expect dialog.y <= message.y and message.y + message.height <= dialog.y + dialog.height
}
