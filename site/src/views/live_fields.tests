import test_tabs { css, open_tab }
import ../page_helpers { kept, open_with, sheet_row }
import ../rules/helpers { plain_sale }

with test_tabs

test "an entry that can't be read is put back, with a reason" {
  tab = open_tab("/")
  for (field, text) in [
    ("Sale price", "450k"), ("Buyer's agent", "250"), ("Closing day", "1999-01-01"),
  ] {
    before = tab.value(field)
    tab.type(field, text)
    tab.focus("Buyer's name")
    expect tab.value(field) == before and kept(tab) == "$218,897.97"
  }

  expect tab.count(css(".toast"), showing: "so it was put back") == 3
}

test "putting an entry back doesn't move the calendar from under a click" {
  tab = open_tab("/")
  before = tab.bounding_box(css(".calendar"))
  tab.type("Sale price", "450k")
  tab.press("enter")
  expect tab.bounding_box(css(".calendar")) == before
}

test "a reload doesn't keep the start of an entry that can't be read" {
  tab = open_tab("/")
  tab.type("Sale price", "450k")
  tab.reload()
  expect tab.value("Sale price") == "525,000"
}

test "while any field can't be read, the sheet that's drawn and saved is as it was" {
  tab = open_tab("/")
  tab.type("Address of the home", "9 Elm Street")
  (saved, drawn) = (tab.stored(:local, "sale"), tab.texts(css(".sheet tr, .goal li")))
  for field in [
    "Sale price", "Buyer's agent", "Repair credit", "Closing cost help", "Seller's goal",
  ] {
    for text in ["45k", "2,5", "1.2.3", "7 500", "-4", "99999999999", "4100,000"] {
      tab.type(field, text)
      expect tab.value(field) == text and tab.stored(:local, "sale") == saved
      expect tab.texts(css(".sheet tr, .goal li")) == drawn
    }
  }
}

test "a zero is only a placeholder, so that it can't end up in what's typed" {
  tab = open_tab("/")
  expect tab.value("Closing cost help") == ""
}

test "a date can be typed a digit at a time" {
  tab = open_tab("/")
  _ = tab.bounding_box("Closing day")  // This moves the test to a real browser.
  tab.focus("Closing day")
  for digit in "05102028".chars { tab.press("{digit}") }
  expect sheet_row(tab, "Closing day")[0] == "May 10, 2028"
}

test "a day that doesn't exist leaves the closing where it was" {
  tab = open_tab("/")
  _ = tab.bounding_box("Closing day")  // This moves the test to a real browser.
  tab.focus("Closing day")
  for digit in "02302028".chars { tab.press("{digit}") }
  expect sheet_row(tab, "Closing day")[0] == "Apr 16, 2027"
}

test "a price with four digits before its comma is put back, and such a payoff isn't saved" {
  tab = open_with(plain_sale())
  slip = each("4100,000", "1234,567.50")
  tab.type("Sale price", slip)
  tab.focus("Buyer's name")
  expect tab.has_text(css(".toast"), "Sale price has to be an amount such as 1,250.50")
  expect tab.value("Sale price") == "525,000"
  tab.click("Edit Mortgage")
  tab.type("Payoff figure", slip)
  tab.click("Save")
  expect tab.has_text(css(".field-error"), "such as 1,250.50") and kept(tab) == "$198,750.00"
}

test "a price is read with its commas in their places, or with none" {
  tab = open_with(plain_sale())
  for (typed, left) in [
    ("4,100,000", "$3,595,000.00"), ("410,000", "$89,500.00"), ("4100000", "$3,595,000.00"),
  ] {
    tab.type("Sale price", typed)
    expect kept(tab) == left
  }
}
