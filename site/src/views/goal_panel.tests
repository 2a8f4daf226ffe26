import test_tabs { css, open_tab }
import ../page_helpers { open_with, sheet_row }
import ../rules/helpers { city_sale, plain_sale }

with test_tabs

test "each offer gets its own price, and using one yields what it promised" {
  tab = open_tab("/")
  expect tab.texts(css(".goal li")) == [
    "Okafor $531,500 leaves $225,027.08 $6,500 above the offer Use this price",
    "Lindqvist $546,500 leaves $225,092.36 $11,500 above the offer Use this price",
    "Reyes $524,200 leaves $225,048.05 $5,200 above the offer Use this price",
  ]
  tab.click("Use this price for Lindqvist")
  expect tab.texts(css(".summary strong")) == ["$225,092.36"]
  expect tab.value("Sale price") == "546,500" and tab.is_disabled("Use this price for Lindqvist")
}

test "a suggested price is compared with its offer, and can be used unless it's the same" {
  tab = open_with(plain_sale())
  tab.type("Seller's goal", "198,750")
  expect tab.texts(css(".goal li")) == [
    "Adams $525,000 leaves $198,750.00 just what's offered Use this price",
    "Baker $525,000 leaves $198,750.00 $10,000 below the offer Use this price",
    "Clark $525,000 leaves $198,750.00 $6,000 above the offer Use this price",
  ]
  expect ["Adams", "Baker", "Clark"].map(buyer => tab.is_disabled("Use this price for {buyer}"))
    == [true, false, false]
}

test "the prices follow the goal and the step" {
  tab = open_tab("/")
  tab.type("In steps of", "$1")
  expect tab.texts(css(".goal strong")) == ["$531,472", "$546,403", "$524,150"]
  tab.type("In steps of", "$100")
  tab.type("Seller's goal", "215,000")
  expect tab.texts(css(".goal strong")) == ["$520,900", "$535,800", "$513,700"]
  expect tab.is_visible("$4,100 below the offer")
}

test "with no goal, the prices break even" {
  tab = open_tab("/")
  tab.type("Seller's goal", "")
  expect tab.is_visible("The lowest price, in steps of $100, that breaks even.")
  expect tab.texts(css(".goal strong")) == ["$292,900", "$306,600", "$286,800"]
}

test "when there's no price, the page says why" {
  tab = open_tab("/")
  tab.type("Buyer's agent", "95")
  tab.type("Seller's goal", "1000000000")
  expect tab.texts(css(".goal li"))[..2] == [
    "Okafor Commissions and fees take over 90% of the price. Check their rates.",
    "Lindqvist No price up to $1,000,000,000 gets there.",
  ]
}

test "a steep first band counts in full toward the 90% limit, whatever the maximum" {
  tab = open_with(city_sale())
  tab.click("Edit City tax")
  tab.click("Each rate on its own slice")
  tab.type("Band 1 rate", "85")
  tab.type("Band 1 limit", "1,000")
  tab.type("Band 2 rate", "1")
  tab.type("Maximum", "9,000")
  tab.click("Save")
  expect sheet_row(tab, "City tax")[0] == "−$5,840.00"
  expect tab.texts(css(".goal strong")) == ["$499,900", "$499,900", "$499,900"]

  tab.click("Edit City tax")
  tab.type("Band 1 rate", "86")
  tab.click("Save")
  expect sheet_row(tab, "City tax")[0] == "−$5,850.00" and tab.count(css(".goal strong")) == 0
  expect tab.texts(css(".goal .danger"))
    == List.filled(3, "Commissions and fees take over 90% of the price. Check their rates.")
}
