// The home that's for sale, with all that has to be paid from its price.
import ./bills { Bill, max_periods }
import ./costs { Cost }
import ./days { Closing, Day, Party }
import ./loans { Loan }
import ./money { Amount, Usd }
import ./offer { Offer }

part proceeds, range, proofs/range

// What's the same whoever buys.
pub data Home {
  costs: List<Cost> = [],
  loans: List<Loan> = [],
  bills: List<Bill> = [],
  closing_day_owner: Party = :buyer,
}

pub fn Home.closing(self, offer: Offer) -> Closing {
  Closing { day: offer.closing_day, belongs_to: @closing_day_owner }
}
