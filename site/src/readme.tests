// Follows the example in README.md, step by step. If either one changes, the other has to as well.
import clock { FakeClock }
import test_tabs { BrowserTab, css, open_tab }
import time
import ./page_helpers { kept }

with test_tabs

fn add_line(tab: BrowserTab, button: Str, fields: [(Str, Str)]) {
  tab.click(button)
  for (field, text) in fields { tab.type(field, text) }
  tab.click("Save")
}

test "the README's example gives the figures that it says, whatever today's date" {
  now = time.parse(each("2027-01-08T12:00:00Z", "2031-11-30T12:00:00Z")) else panic("that's a time")
  with Clock = FakeClock { ms: now.ms() } {
    tab = open_tab("/")
    tab.click("New")
    tab.click("Blank sheet")
    tab.type("Sale price", "400,000")
    tab.type("Closing day", "2027-07-15")
    add_line(tab, "Add a loan", [
      ("Name", "Mortgage"),
      ("Payoff figure", "200,000"),
      ("Good through", "2027-07-01"),
      ("Interest for each day after that", "30"),
    ])
    add_line(tab, "Add a commission", [("Name", "Listing agent"), ("Percentage", "5")])
    add_line(tab, "Add a bill", [
      ("Name", "Property tax"),
      ("Amount of one bill", "3,650"),
      ("It comes", "Every year"),
      ("First day it covers", "2027-01-01"),
    ])

    expect tab.texts(css(".is-price, .is-line, .is-total")) == [
      "Sale price $400,000.00",
      "Mortgage $200,000 through Jul 1, 2027, then $30 a day −$200,420.00 14 days of interest",
      "Listing agent 5% of the price −$20,000.00",
      "Buyer's agent —",
      "Repair credit —",
      "Closing cost help —",
      "Property tax $3,650 every year, unpaid −$1,950.00 seller owes 195 days",
      "The seller keeps $177,630.00",
    ]
    expect tab.texts(css(".shares")) == ["Seller: 195 days, $1,950.00 Buyer: 170 days, $1,700.00"]
    expect tab.is_visible("Jul 16, $40.00 less")

    tab.type("Seller's goal", "190,000")
    expect tab.texts(css(".goal li"))
      == ["Offer 1 $413,100 leaves $190,075.00 $13,100 above the offer Use this price"]
    tab.click("Use this price for Offer 1")
    expect tab.value("Sale price") == "413,100" and kept(tab) == "$190,075.00"
  }
}
