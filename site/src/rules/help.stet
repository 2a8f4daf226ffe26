// What a seller pays toward the buyer's closing costs.
import ./money { Amount, Percent }

pub type Help = dollars(Amount) | percent(Percent)

// What the help should come to, in cents.
pub spec fn Help.cents_at(self, price: Amount) -> Int {
  match self {
    :dollars(amount) => amount.units
    :percent(percent) => (price.units * percent.units + 500_000) / 1_000_000
  }
}

pub fn Help.at(self, price: Amount) -> Amount {
  claim result.units == @cents_at(price)
  claim if self is :dollars(amount) { result == amount }

  // A percentage is within half a cent of that share of the price, and is never more than it.
  claim if self is :percent(percent) {
    (result.units * 1_000_000 - price.units * percent.units).abs() <= 500_000 and result <= price
  }

  match self {
    :dollars(amount) => amount
    :percent(percent) => money.percent_of(price, percent)
  }
}

pub table Unit | sign: Str {
  dollars      | "$"
  percent      | "%"
}

pub fn Help.unit(self) -> Unit {
  if self is :dollars(_) { :dollars } else { :percent }
}

// Returns the help once that unit has been chosen for an offer at this price.
pub fn Help.in_unit(self, unit: Unit, price: Amount) -> Help {
  claim if unit == :dollars {
    result is :dollars(amount) and amount.units == @cents_at(price)
  }

  claim if unit == :percent {
    result == if self is :percent(_) { self } else { Help.percent(0) }
  }

  if unit == @unit() { return self }
  match unit {
    :dollars => :dollars(@at(price))
    :percent => :percent(0)
  }
}

expect Help.dollars(5000).at(0) == 5000
expect Help.percent(3).at(462_000) == 13_860
expect Help.percent(2.5).at(462_001) == 11_550.03
expect Help.percent(2.5).at(462_000.99) == 11_550.02
