// Finds the bills that an offer is warned of, because they start after the buyer has the home.
import ./bills { Bill }
import ./days { Closing }
import ./home { Home }
import ./offer { Offer }

// Returns the repeating bills that may have an earlier one, which the proceeds leave out.
pub fn for_offer(home: Home, offer: Offer) -> List<Bill> {
  claim never panics
  claim terminates

  // They're those before whose first day the buyer has the home, in the sheet's order.
  spec closing = Closing { day: offer.closing_day, belongs_to: home.closing_day_owner }
  claim result == home.bills.filter(bill => {
    bill.term is :repeats(_) and closing.owner_on(bill.first_day.day_number() - 1) == :buyer
  })

  // No repeating bill goes unnamed unless the home changes hands within what's divided of it.
  claim every bill in home.bills {
    if bill.term is :repeats(_) and not result.has(bill) {
      parts = bill.splits(closing)
      parts[0].period.start <= closing.handover() <= parts[parts.size - 1].period.end
    }
  }

  home.bills.filter(bill => bill.term is :repeats(_) and bill.starts_after(home.closing(offer)))
}
