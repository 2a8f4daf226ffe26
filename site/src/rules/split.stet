// Divides one bill between the seller and the buyer, by the day.
import ./days { Closing, Period }
import ./money { Amount, Usd }

pub data Share { days: Size, amount: Amount }

// Only `divide` can make one of these.
pub type Split {
  pub readonly amount: Amount,
  pub readonly period: Period,
  pub readonly is_prepaid: Bool,
  pub readonly seller: Share,
  pub readonly buyer: Share,
}
  // No day and no cent is lost or counted twice.
  claim @seller.days + @buyer.days == @period.end - @period.start
  claim @seller.amount + @buyer.amount == @amount
  // Nobody pays toward a bill in which they have no days.
  claim if @seller.days == 0 { @seller.amount == 0 }
  claim if @buyer.days == 0 { @buyer.amount == 0 }

pub fn divide(amount: Amount, period: Period, is_prepaid: Bool, closing: Closing) -> Split {
  claim result.amount == amount and result.period == period and result.is_prepaid == is_prepaid

  // The seller's days come first, and they're just the ones on which the seller has the home.
  claim every day in period.start..period.end {
    (closing.owner_on(day) == :seller) == (day < period.start + result.seller.days)
  }

  // The seller's part is within half a cent of what those days are worth.
  spec length = period.end - period.start
  claim -length
    < 2 * (result.seller.amount.units * length - amount.units * result.seller.days)
    <= length

  seller_days = (closing.handover() - period.start).clamp(0, period.days())

  // Only one part is rounded, since rounding both could make or lose a cent.
  seller_amount = money.share_of(amount, seller_days, period.days())
  Split {
    amount,
    period,
    is_prepaid,
    seller: Share { days: seller_days, amount: seller_amount },
    buyer: Share { days: period.days() - seller_days, amount: amount - seller_amount },
  }
}

// Returns the share of the side that doesn't pay the bill itself.
pub fn Split.owed(self) -> Share {
  if @is_prepaid { @buyer } else { @seller }
}

// Returns what the buyer owes the seller at closing. It's negative if the seller owes the buyer.
pub fn Split.credit(self) -> Usd {
  claim if @is_prepaid { result >= 0 } else { result <= 0 }

  // Whoever pays the bill itself, each side ends up out of pocket by just its own part.
  spec paid_by_seller = if @is_prepaid { @amount } else { 0 }
  claim paid_by_seller - result == @seller.amount
  claim @amount - paid_by_seller + result == @buyer.amount

  if @is_prepaid { @buyer.amount } else { -@seller.amount }
}
