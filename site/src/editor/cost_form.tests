import json
import test_tabs { BrowserTab, css, open_tab }
import ../page_helpers { open_with, refusal, sheet_row, terms_of, total_figures }
import ../rules/helpers { city_sale }

with test_tabs

fn set_field(tab: BrowserTab, line: Str, field: Str, text: Str) {
  tab.click("Edit {line}")
  tab.type(field, text)
  tab.click("Save")
}

test "a cost is added to its own section, and can change how it's charged" {
  tab = open_tab("/")
  tab.click("Add a commission")
  tab.type("Name", "Referral")
  tab.type("Percentage", "1")
  tab.click("Save")
  expect tab.texts(css("[data-part=commissions] dd")) == ["−$32,812.50"]
  tab.click("Edit Referral")
  tab.type("Charged as", "So much for each $100, $500 or $1,000")
  tab.type("For each", "$100 of the price, or part of it")
  tab.type("Amount", "101")
  tab.click("Save")
  expect tab.is_visible("That would come to more than the price.")
  tab.type("Amount", ".70")
  tab.click("Save")
  expect sheet_row(tab, "Referral") == ["−$3,675.00", "−$3,745.00", "−$3,633.00"]
}

test "a minimum and a maximum are in the terms, and noted just where they change a charge" {
  tab = open_with(city_sale())
  set_field(tab, "Listing agent", "Minimum", "12,525")
  set_field(tab, "City tax", "Maximum", "7200")
  expect total_figures(tab) == ["$169,975.00", "$168,810.75", "$177,300.00"]
  expect sheet_row(tab, "Listing agent")
    == ["−$12,525.00 the minimum", "−$12,525.00", "−$12,750.00"]
  expect sheet_row(tab, "City tax") == ["−$5,000.00", "−$7,139.25", "−$7,200.00 the maximum"]
  expect terms_of(tab, "Listing agent") == "2.5% of the price; at least $12,525"
  expect terms_of(tab, "City tax")
    == "1% up to $500,000, then 1.425%, on the whole price; at most $7,200"
}

test "a tax by brackets can have both, and a blank is none where $0 isn't" {
  tab = open_tab("/")
  set_field(tab, "Transfer tax", "Minimum", "2,400")
  set_field(tab, "Transfer tax", "Maximum", "2,400")
  expect terms_of(tab, "Transfer tax")
    == "$2.28 for each $500 or part; at least $2,400; at most $2,400"
  expect sheet_row(tab, "Transfer tax")
    == ["−$2,400.00 the minimum", "−$2,400.00 the maximum", "−$2,400.00 the minimum"]

  set_field(tab, "Transfer tax", "Minimum", " ")
  set_field(tab, "Transfer tax", "Maximum", "0")
  set_field(tab, "Transfer tax", "Name", "Stamps")
  expect terms_of(tab, "Stamps") == "$2.28 for each $500 or part; at most $0"
  expect sheet_row(tab, "Stamps")[0] == "— the maximum"
}

test "a minimum that's over the maximum is refused, and what was typed is kept" {
  tab = open_with(city_sale())
  tab.click("Edit Listing agent")
  tab.type("Minimum", "9,000")
  tab.type("Maximum", "8,000")
  tab.type("Charged as", "By price bands")
  tab.type("Band 1 rate", "7")
  tab.type("Band 1 limit", "100,000")
  tab.type("Band 2 rate", "2.5")
  expect refusal(tab, "Save") == ["The minimum can't be more than the maximum."]
  expect tab.value("Minimum") == "9,000" and tab.value("Maximum") == "8,000"
  expect tab.value("Band 1 limit") == "100,000"
  expect tab.stored(:local, "sale") == json.encode(city_sale())
}

test "a charge that becomes a fixed amount loses its minimum" {
  tab = open_with(city_sale())
  set_field(tab, "Listing agent", "Minimum", "12,525")
  tab.click("Edit Listing agent")
  tab.type("Charged as", "A fixed amount")
  expect not tab.is_visible("Minimum") and not tab.is_visible("Maximum")
  tab.type("Amount", "5000")
  tab.click("Save")
  expect sheet_row(tab, "Listing agent") == ["−$5,000.00", "−$5,000.00", "−$5,000.00"]
}
