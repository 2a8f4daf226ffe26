import test_tabs { BrowserTab, css, open_tab }
import ../page_helpers { open_with }
import ../rules/helpers { plain_sale }

with test_tabs

fn area_of(tab: BrowserTab, selector: Str) -> F64 {
  text = tab.attribute(css(selector), "points") else panic("a polygon has points")
  points = text.words().list().map(pair => pair.split(',').list().filter_map(it => it.to_float()))
  var doubled = 0.0
  for i, point in points {
    next = points[(i + 1) % points.size]
    doubled += point[0] * next[1] - next[0] * point[1]
  }

  doubled / 2.0
}

fn percent_of_house(tab: BrowserTab, part: Str) -> Text {
  (100.0 * area_of(tab, "polygon[data-part={part}]") / area_of(tab, ".walls")).to_fixed(1)
}

test "the summary says where the price goes, and the house's areas match" {
  tab = open_tab("/")
  expect tab.texts(css(".summary h2, .summary p, .summary dl > div")) == [
    "The seller keeps $218,897.97",
    "Okafor, at $525,000 on Apr 16, 2027, leaves 41¢ of each dollar.",
    "Loan payoffs −$268,918.87",
    "Commissions −$27,562.50",
    "Taxes and fees −$4,244.00",
    "Credits to the buyer −$3,500.00",
    "Divided bills −$1,876.66",
  ]
  parts = ["loans", "fees", "credits", "bills", "kept"]
  expect parts.map(part => percent_of_house(tab, part)) == ["51.2", "0.8", "0.7", "0.4", "41.7"]

  // At this price, the loan fits in the roof.
  tab.type("Sale price", "2689189")
  expect percent_of_house(tab, "loans") == "10.0"
}

test "a seller who's under water is told what to bring" {
  tab = open_tab("/")
  tab.type("Sale price", "250000")
  expect tab.texts(css(".summary h2")) == ["The seller has to bring $40,410.53"]
  expect tab.count(css("polygon[data-part=kept]")) == 0
}

test "the summary says when an offer falls short, and a blank sheet says how to begin" {
  tab = open_with(plain_sale())
  tab.type("Sale price", "300,000")
  expect tab.texts(css(".summary h2, .summary p")) == [
    "The seller has to bring $15,000.00",
    "Adams, at $300,000 on Jul 15, 2027, doesn't cover what the seller owes.",
  ]

  for button in ["New", "Blank sheet", "Open it"] { tab.click(button) }
  expect tab.texts(css(".summary p, .bills > p")) == [
    "Enter a sale price, and add the loans, fees and bills on the sheet below.",
    "Add a bill to the sheet, such as property tax, to see it divided by the day.",
  ]
}
