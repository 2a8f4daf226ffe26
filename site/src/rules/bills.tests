import time
import ./days { Party }
import ./helpers { closing_on, day }

fn march_dues(payment: Payment) -> Bill {
  Bill {
    id: 1,
    name: "Dues",
    amount: 310,
    first_day: day("2027-03-01"),
    term: :repeats(:monthly),
    payment,
  }
}

test "who owes whom turns around as the closing passes the end of a prepaid bill" {
  dues = march_dues(:prepaid)
  expect dues.credit(closing_on("2027-03-22")) == 100
  expect dues.credit(closing_on("2027-03-31")) == 10
  expect dues.credit(closing_on("2027-04-01")) == 0
  expect dues.credit(closing_on("2027-04-04")) == -31
  expect dues.credit(closing_on("2027-05-03")) == -330
}

test "a seller who keeps paying is credited with the rest of the closing month" {
  dues = march_dues(:kept_up)
  expect dues.credit(closing_on("2027-05-22")) == 100
  expect dues.credit(closing_on("2027-05-01")) == 0
  expect dues.credit(closing_on("2027-05-01", belongs_to: :seller)) == 300
}

test "unpaid bills pile up" {
  expect march_dues(:unpaid).credit(closing_on("2027-05-03")) == -640
}

test "a bill that comes once has both its first and its last day, and isn't carried forward" {
  water = Bill { ..march_dues(:unpaid), amount: 100, term: :once(day("2027-03-10")) }
  expect water.credit(closing_on("2027-03-10")) == -90
  expect water.credit(closing_on("2027-09-01")) == -100
}

test "a bill that starts on the 31st comes back to it after February" {
  dues = Bill { ..march_dues(:unpaid), first_day: day("2027-01-31") }
  starts = dues.splits(closing_on("2027-04-15"))
    .map(part => "{time.Date.from_day_number(part.period.start)}")
  expect starts == ["2027-01-31", "2027-02-28", "2027-03-31"]
}

test "a century of monthly bills" {
  dues = Bill { ..march_dues(:unpaid), first_day: day("2000-01-01") }
  expect dues.credit(closing_on("2099-12-31", belongs_to: :seller)) == -372_000
}

test "the seller's days match a walk through the calendar" (
  start: u8,
  wait: u8,
  cycle: Cycle,
  owner: Party,
) {
  first_day = day("2027-12-01").plus_days(start) else panic("that's a date")
  closing_day = first_day.plus_days(Int(wait) * 3) else panic("that's a date")
  bill = Bill { ..march_dues(:unpaid), first_day, term: :repeats(cycle) }
  walked = first_day.through(closing_day).count(date => date != closing_day or owner == :seller)
  splits = bill.splits(Closing { day: closing_day, belongs_to: owner })
  expect splits.sum(part => part.seller.days) == walked
}

test "each cycle has its length" {
  lengths = Cycle.all.map(
    cycle => periods_until(day("2027-01-01"), cycle, closing_on("2027-01-01"))[0].days()
  )
  expect lengths == [31, 90, 181, 365]
}

test "a yearly bill from a leap day ends with February, and returns to the 29th" {
  tax = Bill {
    ..march_dues(:prepaid),
    amount: 3660,
    first_day: day("2028-02-29"),
    term: :repeats(:yearly),
  }

  closing = closing_on("2032-02-28")
  expect tax.splits(closing).map(part => part.period.days()) == [365, 365, 365, 366]
  expect tax.credit(closing) == -10_970
}

test "a closing before a bill starts gives back all that was prepaid, and charges nothing" {
  credits = Payment.all.map(payment => march_dues(payment).credit(closing_on("2000-01-01")))
  expect credits == [0, 310, 310]
}

test "the days that are owed run between the closing and the end of what's paid" {
  expect Payment.all.map(payment => march_dues(payment).days_owed(closing_on("2027-03-22")))
    == [21, 10, 10]
  expect Payment.all.map(payment => march_dues(payment).days_owed(closing_on("2027-05-03")))
    == [63, 32, 29]
}
