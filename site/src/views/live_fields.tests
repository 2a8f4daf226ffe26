import test_tabs { css, open_tab }
import ../reading { sheet_row }

with test_tabs

test "while any field can't be read, the sheet that's drawn and saved is as it was" {
  tab = open_tab("/")
  tab.type("Address of the home", "9 Elm Street")
  (saved, drawn) = (tab.stored(:local, "sale"), tab.texts(css(".sheet tr, .goal li")))
  for field in [
    "Sale price", "Buyer's agent", "Repair credit", "Closing cost help", "Seller's goal",
  ] {
    for text in ["45k", "2,5", "1.2.3", "7 500", "-4", "99999999999"] {
      tab.type(field, text)
      expect tab.value(field) == text and tab.stored(:local, "sale") == saved
      expect tab.texts(css(".sheet tr, .goal li")) == drawn
    }
  }
}

test "a day that doesn't exist leaves the closing where it was" {
  tab = open_tab("/")
  _ = tab.bounding_box("Closing day")  // This moves the test to a real browser.
  tab.focus("Closing day")
  for digit in "02302028".chars { tab.press("{digit}") }
  expect sheet_row(tab, "Closing day")[0] == "Apr 16, 2027"
}
