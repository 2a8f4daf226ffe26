// A page test's clock starts on March 1, 2027.
import test_tabs { css, open_tab }
import ./page_helpers { open_with, sheet_row, total_cells, total_figures }
import ./rules/costs { Cost }
import ./rules/days { Party }
import ./rules/goal { Step }
import ./rules/helpers { day, largest_loans, small_home, small_offer }
import ./rules/home { Home }
import ./rules/money { Amount, Usd }
import ./rules/offer { Offer }
import ./rules/sale { Entry, Sale }
import ./rules/sheet

with test_tabs

test "the example's three offers are itemized side by side" {
  tab = open_tab("/")
  expect tab.texts(css(".sheet tr:not(.is-heading)")) == [
    "Item Okafor Lindqvist Reyes",
    "Closing day Apr 16, 2027 May 19, 2027 Apr 2, 2027",
    "Sale price $525,000.00 $535,000.00 $519,000.00",
    "Mortgage $268,450.12 through Apr 1, 2027, then $31.25 a day −$268,918.87 15 days of interest −$269,950.12 48 days of interest −$268,481.37 1 day of interest",
    "Listing agent 2.75% of the price −$14,437.50 −$14,712.50 −$14,272.50",
    "Buyer's agent −$13,125.00 2.5% −$16,050.00 3% −$10,380.00 2%",
    "Transfer tax $2.28 for each $500 or part −$2,394.00 −$2,439.60 −$2,366.64",
    "Title and escrow −$1,850.00 −$1,850.00 −$1,850.00",
    "Repair credit −$3,500.00 −$5,000.00 —",
    "Closing cost help — −$8,000.00 —",
    "Property tax $6,840 every year, unpaid −$1,967.67 seller owes 105 days −$2,586.08 seller owes 138 days −$1,705.32 seller owes 91 days",
    "HOA dues $540 every quarter, prepaid through Apr 30, 2027 +$91.01 buyer owes 15 days −$105.65 seller owes 18 days +$175.96 buyer owes 29 days",
    "The seller keeps $218,897.97 $214,306.05 $220,120.13",
    "Compared $1,222.16 less $5,814.08 less Keeps the most",
  ]
}

test "a printout has the address, the offers and their prices for the goal, and no controls" {
  tab = open_tab("/")
  on_screen = tab.texts(css(".sheet tr:not(.is-heading)"))
  tab.set_printing(true)
  expect tab.texts(css(".sheet tr:not(.is-heading)")) == on_screen
  totals = tab.bounding_boxes(css(".is-total td + td"))
  expect totals[0].y == totals[2].y and totals[0].x < totals[1].x < totals[2].x
  expect tab.is_visible("Example: 48 Juniper Lane")
  expect tab.texts(css(".is-total")) == ["The seller keeps $218,897.97 $214,306.05 $220,120.13"]
  expect tab.texts(css(".goal strong")) == ["$531,500", "$546,500", "$524,200"]
  expect not tab.is_visible(css("input, select, .add, .primary"))
}

test "three offers fit side by side at any width" {
  tab = open_tab("/")
  for width in [360, 680, 1000, 1110] {
    tab.resize(width, 800)
    expect not tab.overflows_horizontally(css("html"))
    totals = tab.bounding_boxes(css(".is-total td + td"))
    panel = tab.bounding_box(css(".sheet"))
    expect totals[0].y == totals[2].y and totals[2].x + totals[2].width < panel.x + panel.width
  }
}

test "each dialog's heading stands clear of what follows it" {
  tab = open_tab("/")
  tab.click("Remove this offer")
  if each(true, false) {
    tab.click("Edit Mortgage")
  } else {
    tab.click("New")
    tab.click("Blank sheet")
  }

  expect not tab.bounding_box(css("dialog h2")).overlaps(tab.bounding_box(css("dialog h2 + *")))
}

test "a long sheet is drawn whole, and not a page at a time" {
  var sale = Sale.blank(day("2027-04-01"))
  for id in 0..120 {
    expect sale.save(:cost(Cost { id, name: "Fee", kind: :fee, basis: :flat(1) })) is :done
  }

  tab = open_with(sale)
  expect tab.count("Edit Fee") == 120
  expect tab.texts(css(".is-total")) == ["The seller keeps −$120.00 the seller has to bring this"]
}

test "the largest sheet is drawn to the cent, and the editor says why it can't grow" {
  set_time_limit(3m)
  tab = open_with(Sale {
    ..Sale.blank(day("2099-12-31")),
    home: Home { loans: largest_loans(2464) },
  })

  tab.click(css("[aria-label='Add a loan']"))
  tab.type(css("[name=name]"), "X")
  tab.type(css("[name=payoff]"), ".01")
  tab.type(css("[name=daily_interest]"), "1000000000")
  tab.click(css(".editor .primary"))
  expect tab.texts(css(".editor .alert")) == ["That would make the sheet too large to add up."]
  tab.type(css("[name=daily_interest]"), "")
  tab.click(css(".editor .primary"))
  expect tab.texts(css(".is-total"))
    == ["The seller keeps −$89,997,600,000,000,000.01 the seller has to bring this"]
}

fn read_figure(text: Str) -> Usd {
  plain = text.replace("—", "0").replace("−", "-").replace("$", "").replace(",", "")
  Usd.read(plain) else panic("that isn't a figure")
}

test "the figures that are drawn add up to the total, for any sale" (
  offer: Offer,
  entries: List<Entry>,
) {
  set_time_limit(5m)
  var sale = Sale { offers: [offer] }
  for entry in entries {
    expect sale.save(entry, seen: sale.version_of(entry)) is :done
  }

  tab = open_with(sale)
  lines = tab.texts(css(".is-price td + td > span, .is-line td + td > span")).map(read_figure)
  expect lines[0] == offer.price
  expect total_figures(tab).map(read_figure) == [lines.sum()]
}

type Offers = List<Offer> where 1 <= it.size <= 3
type FewEntries = List<Entry> where it.size <= 4

// The small home has a line of every kind, and the entries add odd ones.
fn small_sale_with(offers: Offers, entries: FewEntries, owner: Party) -> Sale {
  var sale = Sale {
    home: Home { ..small_home(), closing_day_owner: owner },
    offers: List.filled_by(offers.size, i => Offer { ..offers[i], id: i + 1 }),
  }

  for entry in entries {
    expect sale.save(entry, seen: sale.version_of(entry)) is :done
  }

  sale
}

test "each offer's column, tab and summary show its proved figures" (
  offers: Offers,
  entries: FewEntries,
  owner: Party,
) {
  set_time_limit(5m)
  sale = small_sale_with(offers, entries, owner)
  tab = open_with(sale)
  has_refund = sale.offers.any(offer => sale.home.refund(offer) > 0)
  for i, offer in sale.offers {
    lines = sheet.itemize(sale.home, offer).sorted_by(line => Int(line.item.section()))
    kept = sale.home.proceeds(offer)
    refund = sale.home.refund(offer)
    later: List<Usd> = if has_refund { [refund, kept + refund] } else { [] }
    column = tab.texts(css(".sheet tr:not(.is-detail) td:nth-child({i + 2}) > span"))
    expect column.map(read_figure) == lines.map(line => line.amount) + [kept] + later
    is_beaten = sale.offers.any(other => sale.home.proceeds_with_refund(other) > kept + refund)
    expect tab.is_visible(
      css(".sheet tr:last-child td:nth-child({i + 2}) small", text: "Most in the end")
    ) == (has_refund and sale.offers.size > 1 and not is_beaten)
    expect read_figure(tab.texts(css("[role=tab] small"))[i]) == kept

    tab.click(css("[role=tab]:nth-child({i + 1})"))
    subtotals = tab.texts(css(".summary dd")).map(read_figure)
    expect subtotals == sheet.subtotals(sale.home, offer).map(it => it.amount)
    expect tab.texts(css(".summary strong")).map(read_figure) == [kept.abs()]
    expect tab.texts(css(".summary h2"))[0].starts_with("The seller keeps") == (kept >= 0)
  }
}

test "each suggested price that's drawn puts at least the goal on the sheet" (
  offers: Offers,
  entries: FewEntries,
  owner: Party,
  wanted: Amount,
  step: Step,
) {
  set_time_limit(5m)
  sale = Sale { ..small_sale_with(offers, entries, owner), goal: wanted, step }
  tab = open_with(sale)
  for i, offer in sale.offers {
    suggestion = ".goal li:nth-child({i + 1})"
    drawn = tab.texts(css("{suggestion} strong")).map(read_figure)
    if goal.price_for(sale.home, offer, wanted, step) is :price(price) {
      expect drawn == [price]
      if price != offer.price { tab.click(css("{suggestion} button")) }
      expect read_figure(tab.texts(css(".is-price td + td"))[i]) == price
      expect read_figure(total_figures(tab)[i]) >= wanted
    } else {
      expect drawn.is_empty() and tab.is_visible(css("{suggestion} .danger"))
    }
  }
}

test "each line stands under its own heading" {
  tab = open_with(Sale { home: small_home(), offers: [small_offer()] })
  expect tab.texts(css(".is-heading td:first-child, .is-line .label")) == [
    "Loan payoffs+ Add", "Mortgage",
    "Commissions+ Add", "Agent", "Buyer's agent",
    "Taxes and fees+ Add", "Stamps", "Title",
    "Credits to the buyer", "Repair credit", "Closing cost help",
    "Divided bills+ Add", "Tax", "Dues",
  ]
}

test "offers that tie both keep the most, even if the seller has to bring money" {
  low = Offer { ..small_offer(), price: 100_000 }
  offers: List<Offer> = [
    Offer { ..low, id: 1, closing_help: :dollars(700.01) },
    Offer { ..low, id: 2 },
    low,
  ]
  tab = open_with(Sale { home: small_home(), offers })
  expect total_cells(tab)
    == ["−$10,220.01", "−$10,220.00", "−$10,220.00"].map(it => "{it} the seller has to bring this")
  expect sheet_row(tab, "Compared") == ["$0.01 less", "Keeps the most", "Keeps the most"]
}

test "the page survives random use" {
  set_time_limit(2m)
  open_tab("/").run_random_steps(150)
}
