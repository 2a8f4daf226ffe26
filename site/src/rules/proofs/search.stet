// Shows that `leap` can rule out a range of prices from just its first stride.
part of goal

spec fn least_rise_cents(home: Home, offer: Offer, low: Amount, high: Amount) -> Int {
  home.costs.sum(cost => cost.least_rise(low, high).units)
    + offer.buyer_agent.units
    + offer.closing_help.cents_at(stride)
    - offer.closing_help.cents_at(0)
}

proof fn one_stride(home: Home, offer: Offer, low: Amount, high: Amount, from: Amount, to: Amount) {
  require low <= from and to <= high and to.units == from.units + stride.units
  claim home.net_cents(offer, to)
    <= home.net_cents(offer, from) + most_gain(home, offer, low, high).units

  prove every cost in home.costs {
    cost.cents_at(from) + cost.least_rise(low, high).units <= cost.cents_at(to)
  } by {
    costs.rises_over_stride(cost, low, high, from, to)
  }
}

// `lowered` is out of reach in the first stride, and each later one gains only so much.
proof fn stays_short(
  home: Home,
  offer: Offer,
  lowered: Usd,
  step: Step,
  low: Amount,
  high: Amount,
  price: Amount,
) {
  require low <= price <= high and price.units % step.cents == 0
  require every first: Amount {
    if low <= first <= high and first.units < low.units + stride.units {
      not is_enough(home, offer, lowered, step, first)
    }
  }

  claim home.net_cents(offer, price)
    < lowered.units
      + most_gain(home, offer, low, high).units * ((price.units - low.units) / stride.units)
  decreases price.units

  if price.units >= low.units + stride.units {
    stays_short(home, offer, lowered, step, low, high, price - stride)
    one_stride(home, offer, low, high, price - stride, price)
  }
}

proof fn first_stride_decides(
  home: Home,
  offer: Offer,
  needed: Usd,
  lowered: Usd,
  step: Step,
  low: Amount,
  high: Amount,
) {
  require needed.units
    == lowered.units
      + most_gain(home, offer, low, high).units * ((high.units - low.units) / stride.units)
  require every first: Amount {
    if low <= first <= high and first.units < low.units + stride.units {
      not is_enough(home, offer, lowered, step, first)
    }
  }

  claim every price: Amount {
    if low <= price <= high { not is_enough(home, offer, needed, step, price) }
  } by {
    if low <= price <= high and price.units % step.cents == 0 {
      stays_short(home, offer, lowered, step, low, high, price)
    }
  }
}
