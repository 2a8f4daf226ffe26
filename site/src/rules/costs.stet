// Commissions, transfer taxes and fees, which depend on the price and not on the date.
import ./bands { Bands }
import ./money { Amount, Percent, Usd, max_amount, stride }

// Many transfer taxes are charged "for each $500 of the price, or any part of $500".
pub table Bracket | cents: Int {
  hundred         | 100_00
  five_hundred    | 500_00
  thousand        | 1000_00
}

// `cents_at` reads the sizes from that table, so this keeps a slip there from passing it.
claim Bracket.hundred.cents == 100 * 100
  and Bracket.five_hundred.cents == 500 * 100
  and Bracket.thousand.cents == 1000 * 100

pub type Basis =
  | percent(Percent)
  | flat(Amount)
  | per_bracket(amount: Amount, bracket: Bracket)
  | by_bands(Bands)

pub type Kind = commission | fee

pub data Cost {
  key id: Int,
  name: Text,
  kind: Kind,
  basis: Basis,
  minimum: Amount? = none,
  maximum: Amount? = none,
} where is_possible(basis) and are_sound_bounds(basis, minimum, maximum)

// A tax on each $500 can't be more than $500, just as a percentage can't be more than 100.
pub fn is_possible(basis: Basis) -> Bool {
  match basis {
    :percent(_) | :flat(_) | :by_bands(_) => true
    :per_bracket(amount, bracket) => amount.units <= bracket.cents
  }
}

// A fixed amount has no minimum or maximum, and no minimum is over its maximum.
pub fn are_sound_bounds(basis: Basis, minimum: Amount?, maximum: Amount?) -> Bool {
  if basis is :flat(_) { return minimum is none and maximum is none }
  (minimum else 0) <= (maximum else max_amount)
}

// What a charge should come to before any minimum or maximum, in cents.
spec fn Basis.cents_at(self, price: Amount) -> Int {
  match self {
    :percent(percent) => (price.units * percent.units + 500_000) / 1_000_000
    :flat(amount) => amount.units
    :per_bracket(amount, bracket) =>
      amount.units * ((price.units + bracket.cents - 1) / bracket.cents)
    :by_bands(bands) => bands.cents_at(price)
  }
}

// What a cost should come to, in cents.
pub spec fn Cost.cents_at(self, price: Amount) -> Int {
  cents = @basis.cents_at(price)
  if @minimum is some(least) and cents < least.units { return least.units }
  if @maximum is some(most) and cents > most.units { return most.units }
  cents
}

pub proof fn never_falls(cost: Cost, low: Amount, high: Amount) {
  require low <= high
  claim cost.cents_at(low) <= cost.cents_at(high)
}

fn Basis.at(self, price: Amount) -> Usd {
  require is_possible(self)
  claim result.units == @cents_at(price)

  match self {
    :percent(percent) => money.percent_of(price, percent)
    :flat(amount) => amount
    :per_bracket(amount, bracket) => amount * price.units.ceil_div(bracket.cents)
    :by_bands(bands) => bands.at(price)
  }
}

pub fn Cost.at(self, price: Amount) -> Usd {
  claim result.units == @cents_at(price)
  claim result >= 0
  claim if @minimum is some(least) { result >= least }
  claim if @maximum is some(most) { result <= most }

  charge = max(@basis.at(price), @minimum else 0)
  min(charge, @maximum else charge)
}

pub type Bound = minimum | maximum

// Says which of its bounds changes the charge at this price, if either does.
pub fn Cost.bound_at(self, price: Amount) -> Bound? {
  spec unbounded = @basis.cents_at(price)
  claim (result == :minimum) == (@minimum is some(least) and unbounded < least.units)
  claim (result == :maximum) == (@maximum is some(most) and unbounded > most.units)

  change = @at(price) - @basis.at(price)
  if change == 0 { none } else if change > 0 { :minimum } else { :maximum }
}

// What a cost should count for against the limit on suggesting a price, in cents.
pub spec fn Cost.steepest_cents(self) -> Int {
  cents = match @basis {
    :by_bands(bands) => max_amount.units * bands.highest_rate().units / 1_000_000
    else => @basis.cents_at(max_amount)
  }

  if @minimum is some(least) and cents < least.units { least.units } else { cents }
}

// Returns what it would come to at the highest price, if it rose all the way at its steepest, with
// no maximum to stop it.
pub fn Cost.at_steepest(self) -> Usd {
  claim result.units == @steepest_cents()

  charge = match @basis {
    :by_bands(bands) => money.percent_of(max_amount, bands.highest_rate())
    else => @basis.at(max_amount)
  }

  max(charge, @minimum else 0)
}

// Returns a sum that it rises by, at least, over any stride from `low` through `high`. It's only
// for `leap`, in search.stet, which uses it to limit what a higher price can gain.
pub fn Cost.least_rise(self, low: Amount, high: Amount) -> Usd {
  claim result >= 0

  if @bound_at(low) == :minimum or @bound_at(high) == :maximum { return 0 }
  match @basis {
    :flat(_) => 0
    :percent(_) | :per_bracket(_, _) => @basis.at(stride)
    :by_bands(bands) => money.percent_of(stride, bands.lowest_rate(low, high))
  }
}

pub proof fn rises_over_stride(cost: Cost, low: Amount, high: Amount, from: Amount, to: Amount) {
  require low <= from and to <= high and to.units == from.units + stride.units
  claim cost.cents_at(to) >= cost.cents_at(from) + cost.least_rise(low, high).units

  never_falls(cost, from, to)
  basis_never_falls(cost.basis, low, from)
  basis_never_falls(cost.basis, from, to)
  basis_never_falls(cost.basis, to, high)
  if cost.basis is :by_bands(charge) {
    bands.rises_over_stride(charge, from, to, charge.lowest_rate(low, high).units)
  }
}

proof fn basis_never_falls(basis: Basis, low: Amount, high: Amount) {
  require low <= high
  claim basis.cents_at(low) <= basis.cents_at(high)
}

test "part of a bracket is charged as a whole one" {
  stamps = Cost { id: 1, name: "Stamps", kind: :fee, basis: :per_bracket(3.75, :five_hundred) }
  expect stamps.at(0) == 0
  expect stamps.at(300_000) == 2250
  expect stamps.at(300_000.01) == 2253.75
  expect Cost { ..stamps, basis: :per_bracket(0.70, :hundred) }.at(300_001) == 2100.70
  expect Cost { ..stamps, basis: :per_bracket(1.10, :thousand) }.at(300_001) == 331.10
}

test "a minimum or a maximum is named only where it changes the rounded charge" {
  fee = Cost { id: 1, name: "Fee", kind: :fee, basis: :percent(1), minimum: 10, maximum: 20 }
  prices: List<Amount> = [0, 999.49, 999.50, 1500, 2000.49, 2000.50]
  expect prices.map(price => fee.at(price)) == [10, 10, 10, 15, 20, 20]
  expect prices.map(price => fee.bound_at(price))
    == [:minimum, :minimum, none, none, none, :maximum]
}

expect Cost { id: 1, name: "Agent", kind: :commission, basis: :percent(2.75) }.at(400_000) == 11_000
expect Cost { id: 1, name: "Title", kind: :fee, basis: :flat(950) }.at(400_000) == 950
