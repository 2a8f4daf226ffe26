import test_tabs { BrowserTab, css }
import ../page_helpers { kept, open_with, sheet_row, total_cells }
import ../rules/costs { Cost }
import ../rules/helpers { city_sale, day, summer_sale, ten_bands }
import ../rules/loans { Loan }
import ../rules/sale { Sale }
import ../rules/offer { Offer }

with test_tabs

// Returns the rows from the proceeds down.
fn last_rows(tab: BrowserTab) -> List<Text> { tab.texts(css(".is-total, .is-total ~ tr")) }

test "a refund can change which offer is best in the end, on screen and in print" {
  tab = open_with(summer_sale())
  tab.set_printing(each(false, true))
  expect last_rows(tab) == [
    "The seller keeps $180,000.00 $180,670.00",
    "Compared $670.00 less Keeps the most",
    "Interest refunded later an estimate $900.00 —",
    "With that refund $180,900.00 Most in the end $180,670.00",
  ]
}

test "the summary, the calendar and the suggested prices count no refund" {
  tab = open_with(summer_sale())
  expect tab.texts(css(".summary strong")) == ["$180,000.00"]
  expect tab.texts(css(".summary dd"))[0] == "−$200,000.00"
  expect tab.is_visible("Jun 1, no change") and tab.is_visible("Jun 30, no change")
  expect tab.texts(css(".goal strong")) == ["$400,000", "$400,300"]
}

test "the refund follows the closing day, whoever has that day" {
  tab = open_with(summer_sale())
  tab.type("Closing day", "2027-06-30")
  for owner in ["The buyer", "The seller"] {
    tab.type("The closing day belongs to", owner)
    expect kept(tab) == "$180,000.00"
    expect sheet_row(tab, "Interest refunded later") == ["$450.00", "—"]
  }
}

test "a small loan refunds no more than its payoff" {
  var sale = summer_sale()
  sale.home.loans.push(Loan {
    id: 2,
    name: "Small",
    payoff: 500,
    good_through: day("2027-08-14"),
    daily_interest: 10,
  })

  tab = open_with(sale)
  expect total_cells(tab) == ["$179,500.00", "$180,170.00"]
  expect sheet_row(tab, "Interest refunded later") == ["$1,400.00", "$300.00"]
  expect sheet_row(tab, "With that refund") == ["$180,900.00 Most in the end", "$180,470.00"]
  expect tab.texts(css(".goal strong")) == ["$400,600", "$400,900"]
}

test "the rows go once no offer has a refund" {
  tab = open_with(summer_sale())
  tab.click("Edit Mortgage")
  tab.type("Good through", "2027-06-15")
  tab.click("Save")
  expect last_rows(tab)
    == ["The seller keeps $180,000.00 $179,770.00", "Compared Keeps the most $230.00 less"]
}

test "an early closing on a loan with no daily interest adds no rows" {
  var sale = summer_sale()
  sale.home.loans[0].daily_interest = 0
  expect last_rows(open_with(sale)).size == 2
}

test "a lone offer isn't marked, and its refund can leave it under water" {
  sale = summer_sale()
  tab = open_with(Sale { ..sale, offers: [Offer { ..sale.offers[0], price: 200_000 }] })
  expect last_rows(tab) == [
    "The seller keeps −$10,000.00 the seller has to bring this",
    "Interest refunded later an estimate $900.00",
    "With that refund −$9,100.00",
  ]
}

test "each offer that ties in the end is marked, even one with no refund" {
  var sale = summer_sale()
  sale.offers[0].closing_help = :dollars(230)
  sale.offers.push(Offer { ..sale.offers[0], id: 3, closing_help: :dollars(230.01) })
  expect sheet_row(open_with(sale), "With that refund")
    == ["$180,670.00 Most in the end", "$180,670.00 Most in the end", "$180,669.99"]
}

test "a negative total says who has to bring it, and a total of $0 doesn't" {
  var sale = city_sale()
  sale.offers[1].closing_help = :dollars(168_810.75)
  sale.offers[2].closing_help = :dollars(177_232.51)
  tab = open_with(sale)
  tab.type("Sale price", "300,000")
  expect total_cells(tab) == [
    "−$18,000.00 the seller has to bring this",
    "$0.00 $500,000 would leave $1,189.25 more.",
    "−$0.01 the seller has to bring this",
  ]
}

test "a printout has the terms and both warnings about a jump, and no heading for bills" {
  tab = open_with(city_sale())
  tab.set_printing(true)
  expect tab.texts(css(".is-heading"))
    == ["Loan payoffs", "Commissions", "Taxes and fees", "Credits to the buyer"]
  expect tab.is_visible("1% up to $500,000, then 1.425%, on the whole price")
  expect tab.texts(css(".sheet .warning")) == ["$500,000 would leave $1,189.25 more."]
  expect tab.texts(css(".goal .warning"))
    == List.filled(3, "Just over $500,000, the goal is missed again until $501,300.")
}

test "a blank sheet prints just the headings that have lines, and keeps the rest on the screen" {
  tab = open_with(Sale.blank(day("2027-07-15")))
  expect tab.count(css(".is-heading")) == 5
  tab.set_printing(true)
  expect tab.texts(css(".is-heading")) == ["Commissions", "Credits to the buyer"]
}

test "the longest terms, a warning and a negative total's note fit at any width" {
  var sale = city_sale()
  sale.home.costs.push(Cost { id: 3, name: "State tax", kind: :fee, basis: :by_bands(ten_bands()) })
  sale.offers[0].price = 300_000
  tab = open_with(sale)
  for width in [360, 680, 1000, 1110] {
    tab.resize(width, 800)
    expect not tab.overflows_horizontally(css("html"))
    (cells, panel) = (tab.bounding_boxes(css(".is-total td + td")), tab.bounding_box(css(".sheet")))
    expect cells[0].y == cells[2].y and cells[2].x + cells[2].width < panel.x + panel.width
    warning = tab.bounding_box(css(".sheet .warning"))
    expect cells[1].x <= warning.x and warning.x + warning.width <= cells[2].x
  }
}
