// Facts about sums over a bill's periods.
part of bills

// Periods that follow one another, and are all paid or all unpaid, are owed for as one long one is.
proof fn days_add_up(parts: [Split], handover: Int) {
  require parts.size >= 1
  require every i in 1..parts.size { parts[i].period.start == parts[i - 1].period.end }
  require every part in parts {
    part.is_prepaid == parts[0].is_prepaid
      and part.seller.days
        == max(part.period.start, min(handover, part.period.end)) - part.period.start
  }

  spec start = parts[0].period.start
  spec end = parts[parts.size - 1].period.end
  spec cut = max(start, min(handover, end))
  claim start < end
  claim parts.sum(part => part.owed().days)
    == if parts[0].is_prepaid { end - cut } else { cut - start }

  if parts.size > 1 { days_add_up(parts[1..], handover) }
}

// Gives the total credit in terms of the two sides' parts, for each way of paying.
proof fn credits_by_payment(parts: [Split]) {
  require parts.size >= 1

  spec credits = parts.sum(part => part.credit().units)
  spec sellers = parts.sum(part => part.seller.amount.units)
  claim if every part in parts { not part.is_prepaid } { credits == -sellers }
  claim if every part in parts { part.is_prepaid } {
    credits == parts.sum(part => part.buyer.amount.units)
  }

  claim if every i, part in parts { part.is_prepaid == (i == 0) } {
    credits == parts[0].amount.units - sellers
  }

  claim sellers == parts[0].seller.amount.units + parts[1..].sum(part => part.seller.amount.units)
}

proof fn only_the_last_is_shared(parts: [Split], amount: Amount) {
  require parts.size >= 1 and every part in parts { part.amount == amount }
  require every i in 0..parts.size - 1 { parts[i].buyer.days == 0 }

  spec last = parts[parts.size - 1]
  claim parts.sum(part => part.buyer.amount.units) == last.buyer.amount.units
  claim parts.sum(part => part.seller.amount.units)
    == (parts.size - 1) * amount.units + last.seller.amount.units

  if parts.size > 1 { only_the_last_is_shared(parts[1..], amount) }
}
