// The limit on a sheet's size, which keeps every sum of its lines from overflowing.
part of home

// A Usd overflows a little past this.
pub const max_total: Usd = 90_000_000_000_000_000

// No line is larger than a century of the highest daily interest.
const max_line_cents = 4_000_000_000_000_000
type LineCents = Int where 0 <= it <= max_line_cents

// These return the most that a line can come to.
pub fn most_of_cost(cost: Cost) -> LineCents { cost.at(money.max_amount).units }

fn most_of_loan(loan: Loan) -> LineCents { loan.due_on(days.latest_day).units }

fn most_of_bill(bill: Bill) -> LineCents { bill.amount.units * max_periods }

// Says whether the lines can be added up at any price and on any closing day.
pub fn Home.is_in_range(self) -> Bool {
  claim never panics
  claim result
    == (@costs.sum(most_of_cost) + @loans.sum(most_of_loan) + @bills.sum(most_of_bill)
      <= max_total.units)

  // No real sheet is turned away.
  claim if @costs.size + @loans.size + @bills.size <= 2000 { result } by {
    sum_bounds(@costs, cost => most_of_cost(cost), 0, max_line_cents)
    sum_bounds(@loans, loan => most_of_loan(loan), 0, max_line_cents)
    sum_bounds(@bills, bill => most_of_bill(bill), 0, max_line_cents)
  }

  @costs.sum(cost => i128(most_of_cost(cost)))
      + @loans.sum(loan => i128(most_of_loan(loan)))
      + @bills.sum(bill => i128(most_of_bill(bill)))
    <= max_total.units
}
