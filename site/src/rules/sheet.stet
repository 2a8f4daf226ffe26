// The lines of the proceeds sheet.
import ./bills { Bill }
import ./costs { Cost, Kind }
import ./days { Closing, Day }
import ./home { Home, lines_fit, max_total, running_sums_fit }
import ./loans { Loan }
import ./money { Amount, Usd }
import ./offer { Offer }

pub table Section | title: Str {
  price           | "Sale price"
  loans           | "Loan payoffs"
  commissions     | "Commissions"
  fees            | "Taxes and fees"
  credits         | "Credits to the buyer"
  bills           | "Divided bills"
}

pub type Item =
  | price
  | loan(Loan)
  | cost(Cost)
  | buyer_agent
  | repair_credit
  | closing_help
  | bill(Bill)

pub fn Item.section(self) -> Section {
  match self {
    :price => :price
    :loan(_) => :loans
    :cost(cost) => if cost.kind == :commission { :commissions } else { :fees }
    :buyer_agent => :commissions
    :repair_credit | :closing_help => :credits
    :bill(_) => :bills
  }
}

// `amount` is what the line adds to the seller's proceeds, so a charge is negative.
pub data Line { item: Item, amount: Usd }

// What a line should add to the proceeds, in cents.
spec fn Item.cents(self, home: Home, offer: Offer) -> Int {
  match self {
    :price => offer.price.units
    :loan(loan) => -loan.due_on(offer.closing_day).units
    :cost(cost) => -cost.cents_at(offer.price)
    :buyer_agent => -((offer.price.units * offer.buyer_agent.units + 500_000) / 1_000_000)
    :repair_credit => -offer.repair_credit.units
    :closing_help => -offer.closing_help.cents_at(offer.price)
    :bill(bill) =>
      bill.credit(Closing { day: offer.closing_day, belongs_to: home.closing_day_owner }).units
  }
}

spec fn items_of(home: Home) -> [Item] {
  [Item.price]
    + home.loans.map(loan => Item.loan(loan))
    + home.costs.map(cost => Item.cost(cost))
    + [Item.buyer_agent, :repair_credit, :closing_help]
    + home.bills.map(bill => Item.bill(bill))
}

pub fn itemize(home: Home, offer: Offer) -> List<Line> {
  require home.is_in_range()
  claim never panics
  claim terminates

  // Nothing is taken from the seller that isn't on the sheet, and nothing on it is left uncounted.
  claim total_cents(result) == home.proceeds(offer).units

  // Every offer on a home has the same items in the same order, so their lines can go side by side.
  claim result.map(line => line.item) == items_of(home)

  // Each figure stands beside its own item.
  claim every line in result { line.amount.units == line.item.cents(home, offer) }
  claim every section: Section { section_cents(result, section) == section.cents(home, offer) }
  claim gross_cents(result) <= max_gross_cents

  proof lines_fit(home, offer)
  buyer_agent = money.percent_of(offer.price, offer.buyer_agent)
  var lines: List<Line> = [Line { item: :price, amount: offer.price }]
  lines.append(loan_lines(home.loans, offer.closing_day))
  lines.append(cost_lines(home.costs, offer.price))
  lines.push(Line { item: :buyer_agent, amount: -buyer_agent })
  lines.push(Line { item: :repair_credit, amount: -offer.repair_credit })
  lines.push(Line { item: :closing_help, amount: -offer.closing_help.at(offer.price) })
  lines.append(bill_lines(home.bills, home.closing(offer)))
  lines
}

fn loan_lines(loans: [Loan], closing_day: Day) -> List<Line> {
  claim gross_cents(result) == loans.sum(loan => loan.due_on(closing_day).units)
  claim total_cents(result) == -loans.sum(loan => loan.due_on(closing_day).units)
  claim every section: Section {
    section_cents(result, section) == if section == :loans { total_cents(result) } else { 0 }
  }

  loans.map(loan => Line { item: :loan(loan), amount: -loan.due_on(closing_day) })
}

fn cost_lines(costs: [Cost], price: Amount) -> List<Line> {
  claim gross_cents(result) == costs.sum(cost => cost.at(price).units)
  claim total_cents(result) == -costs.sum(cost => cost.cents_at(price))
  claim section_cents(result, :commissions) == -cents_of_kind(costs, :commission, price)
  claim section_cents(result, :fees) == -cents_of_kind(costs, :fee, price)
  claim every section: Section {
    section is :commissions | :fees or section_cents(result, section) == 0
  }

  costs.map(cost => Line { item: :cost(cost), amount: -cost.at(price) })
}

fn bill_lines(bills: [Bill], closing: Closing) -> List<Line> {
  claim gross_cents(result) == bills.sum(bill => bill.credit(closing).units.abs())
  claim total_cents(result) == bills.sum(bill => bill.credit(closing).units)
  claim every section: Section {
    section_cents(result, section) == if section == :bills { total_cents(result) } else { 0 }
  }

  bills.map(bill => Line { item: :bill(bill), amount: bill.credit(closing) })
}

spec fn total_cents(lines: [Line]) -> Int { lines.sum(line => line.amount.units) }

// What the lines come to without their signs, which limits every subtotal.
spec fn gross_cents(lines: [Line]) -> Int { lines.sum(line => line.amount.units.abs()) }

// An offer adds four lines to the home's.
const max_gross_cents = max_total.units + 4 * money.max_amount.units

// What one section of the sheet adds to the proceeds, which is nearly always negative.
pub data Subtotal { key section: Section, amount: Usd }

// Says where the price goes.
pub fn subtotals(home: Home, offer: Offer) -> List<Subtotal> {
  require home.is_in_range()
  claim never panics
  claim terminates
  claim offer.price.units + result.sum(it => it.amount.units) == home.proceeds(offer).units

  // Each section is listed once, and has just what its title says.
  claim result.map(it => it.section) == [Section.loans, :commissions, :fees, :credits, :bills]
  claim every it in result { it.amount.units == it.section.cents(home, offer) }

  lines = itemize(home, offer)
  proof sections_add_up(lines)
  [
    subtotal(lines, :loans),
    subtotal(lines, :commissions),
    subtotal(lines, :fees),
    subtotal(lines, :credits),
    subtotal(lines, :bills),
  ]
}

// What a section should add to the proceeds, in cents. It doesn't use `Item.section`, so that a
// slip there is caught.
spec fn Section.cents(self, home: Home, offer: Offer) -> Int {
  match self {
    :price => offer.price.units
    :loans => -home.loans.sum(loan => loan.due_on(offer.closing_day).units)
    :commissions =>
      Item.buyer_agent.cents(home, offer) - cents_of_kind(home.costs, :commission, offer.price)
    :fees => -cents_of_kind(home.costs, :fee, offer.price)
    :credits => -offer.repair_credit.units - offer.closing_help.cents_at(offer.price)
    :bills => home.bills.sum(bill => bill.credit(home.closing(offer)).units)
  }
}

spec fn cents_of_kind(costs: [Cost], kind: Kind, price: Amount) -> Int {
  costs.sum(cost => if cost.kind == kind { cost.cents_at(price) } else { 0 })
}

spec fn section_cents(lines: [Line], section: Section) -> Int {
  lines.sum(line => if line.item.section() == section { line.amount.units } else { 0 })
}

proof fn sections_add_up(lines: [Line]) {
  claim total_cents(lines)
    == section_cents(lines, :price)
      + section_cents(lines, :loans)
      + section_cents(lines, :commissions)
      + section_cents(lines, :fees)
      + section_cents(lines, :credits)
      + section_cents(lines, :bills)
}

fn subtotal(lines: [Line], section: Section) -> Subtotal {
  proved require gross_cents(lines) <= max_gross_cents
  claim result.section == section and result.amount.units == section_cents(lines, section)

  own = lines.filter(line => line.item.section() == section)

  // No running total is larger than all the lines without their signs.
  proof running_sums_fit(own, line => line.amount.units, line => line.amount.units.abs())
  prove gross_cents(own) <= gross_cents(lines)

  Subtotal { section, amount: own.sum(line => line.amount) }
}
