// The words that go with the figures.
import locale
import ./figures { dollars, percentage, short_dollars }
import ./rules/bands { Bands }
import ./rules/bills { Bill, Cycle }
import ./rules/costs { Basis, Cost }
import ./rules/days { Closing }
import ./rules/goal { Miss }
import ./rules/home { Home }
import ./rules/jumps
import ./rules/late_bills
import ./rules/loans { Loan }
import ./rules/money { Usd }
import ./rules/offer { Offer }
import ./rules/sheet { Item, Line }

pub fn offer_name(offer: Offer) -> Text {
  if offer.buyer.is_blank() { "Offer {offer.id}" } else { offer.buyer.trim() }
}

pub fn item_name(item: Item) -> Text {
  match item {
    :price => "Sale price"
    :loan(loan) => loan.name
    :cost(cost) => cost.name
    :buyer_agent => "Buyer's agent"
    :repair_credit => "Repair credit"
    :closing_help => "Closing cost help"
    :bill(bill) => bill.name
  }
}

// Says how a line is worked out, as far as that's the same for every offer.
pub fn item_note(item: Item) -> Text {
  match item {
    :loan(loan) => loan_note(loan)
    :cost(cost) => cost_note(cost)
    :bill(bill) => bill_note(bill)
    :price | :buyer_agent | :repair_credit | :closing_help => ""
  }
}

fn loan_note(loan: Loan) -> Text {
  quote = "{short_dollars(loan.payoff)} through {locale.date(loan.good_through)}"
  if loan.daily_interest == 0 { return quote }
  "{quote}, then {short_dollars(loan.daily_interest)} a day"
}

fn cost_note(cost: Cost) -> Text {
  var note = basis_note(cost.basis)
  if cost.minimum is some(least) { note += "; at least {short_dollars(least)}" }
  if cost.maximum is some(most) { note += "; at most {short_dollars(most)}" }
  note
}

fn basis_note(basis: Basis) -> Text {
  match basis {
    :percent(percent) => "{percentage(percent)} of the price"
    :flat(_) => ""
    :per_bracket(amount, bracket) =>
      "{dollars(amount)} for each {short_dollars(Usd.units(bracket.cents))} or part"
    :by_bands(bands) => bands_note(bands)
  }
}

fn bands_note(bands: Bands) -> Text {
  rates = bands.lower.map(band => "{percentage(band.rate)} up to {short_dollars(band.limit)}")
    + [percentage(bands.top_rate)]
  reach = if bands.reach == :slice { "each on its own slice" } else { "on the whole price" }
  "{rates.join(", then ")}, {reach}"
}

fn bill_note(bill: Bill) -> Text {
  term = match bill.term {
    :once(last_day) => "through {locale.date(last_day)}"
    :repeats(cycle) => "every {cycle_name(cycle)}"
  }

  status = match (bill.payment, bill.term) {
    (:unpaid, _) => "unpaid"
    (_, :once(_)) => "prepaid"
    (:prepaid, :repeats(_)) => "prepaid through {locale.date(bill.end_of_first())}"
    (:kept_up, :repeats(_)) => "prepaid through closing"
  }

  "{short_dollars(bill.amount)} {term}, {status}"
}

pub table cycle_name(cycle: Cycle) -> Str {
  :monthly     => "month"
  :quarterly   => "quarter"
  :half_yearly => "six months"
  :yearly      => "year"
}

// Says what's particular to one offer's figure.
pub fn line_note(line: Line, home: Home, offer: Offer) -> Text {
  match line.item {
    :loan(loan) if loan.due_on(offer.closing_day) > loan.payoff =>
      "{day_count(loan.extra_days(offer.closing_day))} of interest"
    :cost(cost) if cost.bound_at(offer.price) is some(bound) => "the {bound.name}"
    :buyer_agent if offer.buyer_agent > 0 => percentage(offer.buyer_agent)
    :closing_help if offer.closing_help is :percent(percent) and percent > 0 => percentage(percent)
    :bill(bill) => credit_note(line.amount, bill, home.closing(offer))
    else => ""
  }
}

fn credit_note(credit: Usd, bill: Bill, closing: Closing) -> Text {
  var notes = List<Text>()
  if credit != 0 {
    debtor = if credit > 0 { "buyer" } else { "seller" }
    notes.push("{debtor} owes {day_count(bill.days_owed(closing))}")
  }

  if bill.starts_after(closing) { notes.push("earlier bill not counted") }
  notes.join("; ")
}

pub fn day_count(days: Int) -> Text { days.with_noun("day", "days") }

// Names each bill of which an offer's figures may be missing an earlier one.
pub fn bill_warnings(home: Home, offer: Offer) -> List<Text> {
  late_bills.for_offer(home, offer).map(bill => {
    "Not counted: any {bill.name} before {locale.date(bill.first_day)}."
  })
}

// Has one sentence if a lower jump would leave more than the offer's price, and otherwise none.
pub fn jump_warnings(home: Home, offer: Offer) -> List<Text> {
  better = jumps.better_price(home, offer) else return []
  ["{short_dollars(better.price)} would leave {dollars(better.gain)} more."]
}

pub fn miss_warning(miss: Miss) -> Text {
  start = "Just over {short_dollars(miss.jump)}, the goal is missed again"
  if miss.until is some(until) { "{start} until {short_dollars(until)}." } else { "{start}." }
}
