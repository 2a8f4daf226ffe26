import test_tabs { css, open_tab }
import ../page_helpers { kept, open_with, sheet_row }
import ../rules/helpers { plain_sale }

with test_tabs

test "while any field can't be read, the sheet that's drawn and saved is as it was" {
  tab = open_tab("/")
  tab.type("Address of the home", "9 Elm Street")
  (saved, drawn) = (tab.stored(:local, "sale"), tab.texts(css(".sheet tr, .goal li")))
  for field in [
    "Sale price", "Buyer's agent", "Repair credit", "Closing cost help", "Seller's goal",
  ] {
    for text in ["45k", "2,5", "1.2.3", "7 500", "-4", "99999999999", "4100,000"] {
      tab.type(field, text)
      expect tab.value(field) == text and tab.stored(:local, "sale") == saved
      expect tab.texts(css(".sheet tr, .goal li")) == drawn
    }
  }
}

test "a day that doesn't exist leaves the closing where it was" {
  tab = open_tab("/")
  _ = tab.bounding_box("Closing day")  // This moves the test to a real browser.
  tab.focus("Closing day")
  for digit in "02302028".chars { tab.press("{digit}") }
  expect sheet_row(tab, "Closing day")[0] == "Apr 16, 2027"
}

test "a price with four digits before its comma is put back, and such a payoff isn't saved" {
  tab = open_with(plain_sale())
  slip = each("4100,000", "1234,567.50")
  tab.type("Sale price", slip)
  tab.focus("Buyer's name")
  expect tab.has_text(css(".toast"), "Sale price has to be an amount such as 1,250.50")
  expect tab.value("Sale price") == "525,000"
  tab.click("Edit Mortgage")
  tab.type("Payoff figure", slip)
  tab.click("Save")
  expect tab.has_text(css(".field-error"), "such as 1,250.50") and kept(tab) == "$198,750.00"
}

test "a price is read with its commas in their places, or with none" {
  tab = open_with(plain_sale())
  for (typed, left) in [
    ("4,100,000", "$3,595,000.00"), ("410,000", "$89,500.00"), ("4100000", "$3,595,000.00"),
  ] {
    tab.type("Sale price", typed)
    expect kept(tab) == left
  }
}
