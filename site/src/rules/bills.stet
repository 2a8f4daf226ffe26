// Bills that cover a run of days, such as property tax. One that repeats is carried forward to the
// closing day, so a seller who has prepaid can end up owing if the closing slips far enough.
import ./days { Closing, Day, Period }
import ./money { Amount, Usd }
import ./split { Split }

pub table Cycle | months: Int {
  monthly       | 1
  quarterly     | 3
  half_yearly   | 6
  yearly        | 12
}

pub type Term = once(last_day: Day) | repeats(Cycle)

// `prepaid` is about the first bill alone. With `kept_up`, the seller also pays each later one that
// starts while the home is still theirs.
pub type Payment = unpaid | prepaid | kept_up

pub data Bill {
  key id: Int,
  name: Text,
  amount: Amount,
  first_day: Day,
  term: Term,
  payment: Payment,
} where is_in_order(first_day, term)

pub fn is_in_order(first_day: Day, term: Term) -> Bool {
  match term {
    :once(last_day) => first_day.day_number() <= last_day.day_number()
    :repeats(_) => true
  }
}

// Divides the first bill, and each later one in which the seller has a day.
pub fn Bill.splits(self, closing: Closing) -> List<Split> {
  claim result.size >= 1 and result[0].period.start == @first_day.day_number()

  // Each starts on the day after the one before it ends, so no day is skipped or billed twice.
  claim every i in 1..result.size { result[i].period.start == result[i - 1].period.end }

  // They reach the seller's last day, and go no further than it takes.
  claim if @term is :repeats(_) { result[result.size - 1].period.end >= closing.handover() }
  claim every i in 1..result.size { result[i].period.start < closing.handover() }
  claim if @term is :once(last_day) {
    result.size == 1 and result[0].period.end == last_day.day_number() + 1
  }

  claim every i in 0..result.size {
    result[i] == split.divide(@amount, result[i].period, @is_paid(i), closing)
  }

  periods = match @term {
    :once(last_day) => [Period { start: @first_day.day_number(), end: last_day.day_number() + 1 }]
    :repeats(cycle) => periods_until(@first_day, cycle, closing.handover())
  }

  List.filled_by(periods.size, i => split.divide(@amount, periods[i], @is_paid(i), closing))
}

// Says whether the seller has paid the bill at this position, where the first is 0.
fn Bill.is_paid(self, position: Int) -> Bool {
  match @payment {
    :unpaid => false
    :prepaid => position == 0
    :kept_up => true
  }
}

fn periods_until(first_day: Day, cycle: Cycle, handover: Int) -> List<Period> {
  claim result.size >= 1 and result[0].start == first_day.day_number()
  claim every i in 1..result.size {
    result[i].start == result[i - 1].end and result[i].start < handover
  }

  claim result[result.size - 1].end >= handover

  var periods = List<Period>(), start = first_day.day_number()
  loop {
    // Months are counted from the first day, so that a bill on the 31st returns there after
    // February.
    next = first_day.plus_months((periods.size + 1) * cycle.months)
      else panic("a closing comes long before the year 9999")
    end = next.day_number()
    periods.push(Period { start, end })
    if end >= handover { return periods }
    start = end
  }
}

// Returns what the buyer owes the seller at closing. It's negative if the seller owes the buyer.
pub fn Bill.credit(self, closing: Closing) -> Usd {
  // A seller never gains by not paying a bill, and never pays again for days that they've paid for.
  claim if @payment == :unpaid { result <= 0 }
  claim if @payment == :kept_up { result >= 0 }
  claim if @payment == :prepaid and closing.handover() <= @splits(closing)[0].period.end {
    result >= 0
  }

  @splits(closing).sum(part => part.credit())
}
