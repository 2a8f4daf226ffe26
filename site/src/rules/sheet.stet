// The lines of the proceeds sheet.
import ./bills { Bill }
import ./costs { Cost }
import ./days { Closing, Day }
import ./loans { Loan }
import ./money { Amount, Usd }
import ./proceeds { Home, Offer }

pub table Section | title: Str {
  price           | "Sale price"
  loans           | "Loan payoffs"
  commissions     | "Commissions"
  fees            | "Taxes and fees"
  credits         | "Credits to the buyer"
  bills           | "Divided bills"
}

pub type Item =
  | price
  | loan(Loan)
  | cost(Cost)
  | buyer_agent
  | repair_credit
  | closing_help
  | bill(Bill)

pub fn Item.section(self) -> Section {
  match self {
    :price => :price
    :loan(_) => :loans
    :cost(cost) => if cost.kind == :commission { :commissions } else { :fees }
    :buyer_agent => :commissions
    :repair_credit | :closing_help => :credits
    :bill(_) => :bills
  }
}

// `amount` is what the line adds to the seller's proceeds, so a charge is negative.
pub data Line { item: Item, amount: Usd }

// What a line should add to the proceeds, in cents.
spec fn Item.cents(self, home: Home, offer: Offer) -> Int {
  match self {
    :price => offer.price.units
    :loan(loan) => -loan.due_on(offer.closing_day).units
    :cost(cost) => -cost.cents_at(offer.price)
    :buyer_agent => -((offer.price.units * offer.buyer_agent.units + 500_000) / 1_000_000)
    :repair_credit => -offer.repair_credit.units
    :closing_help => -offer.closing_help.units
    :bill(bill) =>
      bill.credit(Closing { day: offer.closing_day, belongs_to: home.closing_day_owner }).units
  }
}

spec fn items_of(home: Home) -> [Item] {
  [Item.price]
    + home.loans.map(loan => Item.loan(loan))
    + home.costs.map(cost => Item.cost(cost))
    + [Item.buyer_agent, :repair_credit, :closing_help]
    + home.bills.map(bill => Item.bill(bill))
}

pub fn itemize(home: Home, offer: Offer) -> List<Line> {
  require home.is_in_range()
  claim never panics
  claim terminates

  // Nothing is taken from the seller that isn't on the sheet, and nothing on it is left uncounted.
  claim total_cents(result) == home.proceeds(offer).units

  // Every offer on a home has the same items in the same order, so their lines can go side by side.
  claim result.map(line => line.item) == items_of(home)

  // Each figure stands beside its own item.
  claim every line in result { line.amount.units == line.item.cents(home, offer) }

  buyer_agent = money.percent_of(offer.price, offer.buyer_agent)
  var lines: List<Line> = [Line { item: :price, amount: offer.price }]
  lines.append(loan_lines(home.loans, offer.closing_day))
  lines.append(cost_lines(home.costs, offer.price))
  lines.push(Line { item: :buyer_agent, amount: -buyer_agent })
  lines.push(Line { item: :repair_credit, amount: -offer.repair_credit })
  lines.push(Line { item: :closing_help, amount: -offer.closing_help })
  lines.append(bill_lines(home.bills, home.closing(offer)))
  lines
}

fn loan_lines(loans: [Loan], closing_day: Day) -> List<Line> {
  claim total_cents(result) == -loans.sum(loan => loan.due_on(closing_day).units)

  loans.map(loan => Line { item: :loan(loan), amount: -loan.due_on(closing_day) })
}

fn cost_lines(costs: [Cost], price: Amount) -> List<Line> {
  claim total_cents(result) == -costs.sum(cost => cost.cents_at(price))

  costs.map(cost => Line { item: :cost(cost), amount: -cost.at(price) })
}

fn bill_lines(bills: [Bill], closing: Closing) -> List<Line> {
  claim total_cents(result) == bills.sum(bill => bill.credit(closing).units)

  bills.map(bill => Line { item: :bill(bill), amount: bill.credit(closing) })
}

spec fn total_cents(lines: [Line]) -> Int { lines.sum(line => line.amount.units) }

pub fn subtotal(lines: [Line], section: Section) -> Usd {
  lines.filter(line => line.item.section() == section).sum(line => line.amount)
}
