// Bills that cover a run of days, such as property tax. One that repeats is carried forward to the
// closing day, so a seller who has prepaid can end up owing if the closing slips far enough.
import time
import ./days { Closing, Day, Period }
import ./money { Amount, Usd }
import ./split { Split }

part proofs/bills

pub table Cycle | months: Int {
  monthly       | 1
  quarterly     | 3
  half_yearly   | 6
  yearly        | 12
}

pub type Term = once(last_day: Day) | repeats(Cycle)

// `prepaid` is about the first bill alone. With `kept_up`, the seller also pays each later one that
// starts while the home is still theirs.
pub type Payment = unpaid | prepaid | kept_up

pub data Bill {
  key id: Int,
  name: Text,
  amount: Amount,
  first_day: Day,
  term: Term,
  payment: Payment,
} where is_in_order(first_day, term)

pub fn is_in_order(first_day: Day, term: Term) -> Bool {
  match term {
    :once(last_day) => first_day.day_number() <= last_day.day_number()
    :repeats(_) => true
  }
}

// A monthly bill comes this many times in the years that can be entered.
pub const max_periods = 12 * (days.last_year - days.first_year + 1)

// Says whether the day with this number comes `count` cycles after `first_day`. It's the same day
// of the month, or the last day of a month that's too short.
pub spec fn is_cycles_after(
  number: time.DayNumber,
  first_day: Day,
  cycle: Cycle,
  count: Int,
) -> Bool {
  // These aren't read from Cycle's table, so that a slip there is caught.
  months = match cycle {
    :monthly => count
    :quarterly => 3 * count
    :half_yearly => 6 * count
    :yearly => 12 * count
  }

  date = time.Date.from_day_number(number)
  12 * (date.year - first_day.year) + date.month - first_day.month == months
    and date.day == min(first_day.day, time.days_in_month(date.year, date.month))
}

// Divides the first bill, and each later one in which the seller has a day.
pub fn Bill.splits(self, closing: Closing) -> List<Split> {
  claim never panics
  claim terminates
  claim 1 <= result.size <= max_periods and result[0].period.start == @first_day.day_number()

  // Each starts on the day after the one before it ends, so no day is skipped or billed twice.
  claim every i in 1..result.size { result[i].period.start == result[i - 1].period.end }

  // They reach the seller's last day, and go no further than it takes.
  claim if @term is :repeats(_) { result[result.size - 1].period.end >= closing.handover() }
  claim every i in 1..result.size { result[i].period.start < closing.handover() }
  claim if @term is :once(last_day) {
    result.size == 1 and result[0].period.end == last_day.day_number() + 1
  }

  // Each lasts for one cycle of the calendar.
  claim if @term is :repeats(cycle) {
    every i, part in result { is_cycles_after(part.period.end, @first_day, cycle, i + 1) }
  }

  // The seller has paid none of them, all of them, or just the first.
  claim if @payment == :unpaid {
    every part in result { not part.is_prepaid }
  }

  claim if @payment == :kept_up {
    every part in result { part.is_prepaid }
  }

  claim if @payment == :prepaid {
    every i, part in result { part.is_prepaid == (i == 0) }
  }

  // Each is for the whole amount, and is divided at this closing.
  claim every part in result {
    part == split.divide(@amount, part.period, part.is_prepaid, closing)
  }

  periods = match @term {
    :once(last_day) => [Period { start: @first_day.day_number(), end: last_day.day_number() + 1 }]
    :repeats(cycle) => periods_until(@first_day, cycle, closing)
  }

  List.filled_by(periods.size, i => split.divide(@amount, periods[i], @is_paid(i), closing))
}

// Says whether the seller has paid the bill at this position, where the first is 0.
fn Bill.is_paid(self, position: Int) -> Bool {
  match @payment {
    :unpaid => false
    :prepaid => position == 0
    :kept_up => true
  }
}

fn periods_until(first_day: Day, cycle: Cycle, closing: Closing) -> List<Period> {
  claim 1 <= result.size <= max_periods and result[0].start == first_day.day_number()
  claim every i, period in result { is_cycles_after(period.end, first_day, cycle, i + 1) }
  claim every i in 1..result.size {
    result[i].start == result[i - 1].end and result[i].start < closing.handover()
  }

  claim result[result.size - 1].end >= closing.handover()

  var periods = List<Period>(), start = first_day.day_number()
  loop {
    invariant periods.size < max_periods and is_cycles_after(start, first_day, cycle, periods.size)
    decreases max_periods - periods.size

    // Months are counted from the first day, so that a bill on the 31st returns there after
    // February.
    next = first_day.plus_months((periods.size + 1) * cycle.months)
      else panic("a closing comes long before the year 9999")
    end = next.day_number()
    periods.push(Period { start, end })
    if end >= closing.handover() { return periods }
    start = end
  }
}

// Returns what the buyer owes the seller at closing. It's negative if the seller owes the buyer.
pub fn Bill.credit(self, closing: Closing) -> Usd {
  claim never panics
  claim terminates

  // Unpaid bills credit the buyer with the seller's parts, and paid ones credit the seller with the
  // buyer's.
  spec parts = @splits(closing)
  claim if @payment == :unpaid { result.units == -parts.sum(part => part.seller.amount.units) }
  claim if @payment == :kept_up { result.units == parts.sum(part => part.buyer.amount.units) }

  // Once the closing is past the one period that was prepaid, the seller owes for the later ones.
  claim if @payment == :prepaid {
    if closing.handover() <= parts[0].period.end {
      result == parts[0].buyer.amount
    } else {
      result.units == -parts[1..].sum(part => part.seller.amount.units)
    }
  }

  // However it's paid, the seller ends up out of pocket by just the periods that were all theirs,
  // and their part of the last.
  spec bills_paid = match @payment {
    :unpaid => 0
    :prepaid => 1
    :kept_up => parts.size
  }

  claim bills_paid * @amount.units - result.units
    == (parts.size - 1) * @amount.units + parts[parts.size - 1].seller.amount.units

  // A buyer never owes for more than one bill, nor a seller for more than have come.
  claim -parts.size * @amount.units <= result.units <= @amount.units

  // A seller never gains by not paying a bill, and never pays again for days that they've paid for.
  claim if @payment == :unpaid { result <= 0 }
  claim if @payment == :kept_up { result >= 0 }
  claim if @payment == :prepaid and closing.handover() <= parts[0].period.end { result >= 0 }

  splits = @splits(closing)

  // The buyer has no day in any period but the last.
  prove every i in 0..splits.size - 1 { splits[i].buyer.days == 0 } by {
    prove splits[i + 1].period.start < closing.handover()
  }

  proof only_the_last_is_shared(splits, @amount)
  proof credits_by_payment(splits)
  splits.sum(part => part.credit())
}

// Returns the last day that the first bill covers, which is the same for any closing.
pub fn Bill.end_of_first(self) -> time.Date {
  first = @splits(Closing { day: @first_day, belongs_to: :buyer })[0]
  time.Date.from_day_number(first.period.end - 1)
}

// Says whether the buyer has days before this bill's first, for which nothing is divided.
pub fn Bill.starts_after(self, closing: Closing) -> Bool {
  claim result == (closing.owner_on(@first_day.day_number() - 1) == :buyer)

  closing.handover() < @first_day.day_number()
}

// Returns how many days `credit` is for.
pub fn Bill.days_owed(self, closing: Closing) -> Int {
  claim never panics
  claim terminates

  spec parts = @splits(closing)
  spec start = @first_day.day_number()
  spec end = parts[parts.size - 1].period.end
  spec paid_until = match @payment {
    :unpaid => start
    :prepaid => parts[0].period.end
    :kept_up => end
  }

  // They're the bill's days between the end of what's paid and the handover, in either order.
  claim result == (max(start, min(closing.handover(), end)) - paid_until).abs()

  splits = @splits(closing)
  prove every part in splits {
    part.seller.days
      == max(part.period.start, min(closing.handover(), part.period.end)) - part.period.start
  }

  proof if @payment != :prepaid {
    days_add_up(splits, closing.handover())
  } else if splits.size > 1 {
    days_add_up(splits[1..], closing.handover())
  }

  splits.sum(part => part.owed().days)
}
