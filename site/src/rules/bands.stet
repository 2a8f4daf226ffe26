// Charges whose rate changes with the price.
import ./money { Amount, Percent, Usd, max_amount, stride, units_in_100_percent }

pub const min_bands = 2
pub const max_bands = 10

// The highest price that's in a band.
pub type Limit = Usd where 0 < it < max_amount

pub data Band { rate: Percent, limit: Limit }

// What a band's rate is charged on.
pub type Reach = slice | whole_price

// The last band has no limit, so it's just a rate.
pub data Bands { lower: List<Band>, top_rate: Percent, reach: Reach }
  where min_bands <= lower.size + 1 <= max_bands
    and limits_rise(lower)
    and (reach == :slice or rates_never_fall(lower, top_rate))

pub fn limits_rise(lower: [Band]) -> Bool {
  claim result == every i, band in lower {
    every j in 0..i { lower[j].limit < band.limit }
  }

  for i in 1..lower.size {
    if lower[i].limit <= lower[i - 1].limit { return false }
  }

  true
}

pub fn rates_never_fall(lower: [Band], top_rate: Percent) -> Bool {
  claim result == every i, band in lower {
    band.rate <= top_rate and every j in 0..i { lower[j].rate <= band.rate }
  }

  for i in 1..lower.size {
    if lower[i].rate < lower[i - 1].rate { return false }
  }

  lower.all(band => band.rate <= top_rate)
}

// The rate of the band that a price of this many cents is in.
pub spec fn Bands.rate_at(self, cents: Int) -> Int {
  match @lower.find_where(band => cents <= band.limit.units) {
    some(position) => @lower[position].rate.units
    none => @top_rate.units
  }
}

// By slices, each cent of the price pays just the rate of its own band.
spec fn Bands.slices_through(self, cents: Int) -> Int {
  range_list(0, cents).sum(below => @rate_at(below + 1))
}

// What the charge should come to before it's rounded, in millionths of a cent.
spec fn Bands.exact_at(self, price: Amount) -> Int {
  match @reach {
    :slice => @slices_through(price.units)
    :whole_price => price.units * @rate_at(price.units)
  }
}

// What the charge should come to, in cents.
pub spec fn Bands.cents_at(self, price: Amount) -> Int { (@exact_at(price) + 500_000) / 1_000_000 }

pub fn Bands.at(self, price: Amount) -> Usd {
  claim result.units == @cents_at(price)

  // Bands never take more than the price.
  claim 0 <= result <= price

  match @reach {
    :slice => Usd.units(@sum_of_slices(price)).div(units_in_100_percent, :half_up)
    :whole_price => money.percent_of(price, @rate_of(price))
  }
}

fn Bands.rate_of(self, price: Amount) -> Percent {
  @lower.first_where(band => price <= band.limit)?.rate else @top_rate
}

// Returns millionths of a cent, so that the slices aren't rounded one by one.
fn Bands.sum_of_slices(self, price: Amount) -> Int {
  claim result == @slices_through(price.units)
  claim 0 <= result <= price.units * units_in_100_percent

  var total = 0, charged = 0
  for i, band in @lower {
    invariant charged == if i == 0 { 0 } else { min(@lower[i - 1].limit, price).units }
    invariant total == @slices_through(charged) and 0 <= total <= charged * units_in_100_percent

    end = min(band.limit, price).units
    proof slice_at_one_rate(self, charged, end, band.rate.units)
    total += (end - charged) * band.rate.units
    charged = end
  }

  proof slice_at_one_rate(self, charged, price.units, @top_rate.units)
  total + (price.units - charged) * @top_rate.units
}

proof fn slice_at_one_rate(bands: Bands, start: Int, end: Int, rate: Int) {
  require 0 <= start <= end
  require every below in start..end { bands.rate_at(below + 1) == rate }
  claim bands.slices_through(end) == bands.slices_through(start) + (end - start) * rate

  if start < end { slice_at_one_rate(bands, start, end - 1, rate) }
}

pub fn Bands.highest_rate(self) -> Percent {
  claim result >= @top_rate and every band in @lower { result >= band.rate }
  claim result == @top_rate or any band in @lower { result == band.rate }

  max(@top_rate, @lower.map(band => band.rate).max() else never)
}

// Returns the lowest rate of any price from `low` through `high`, for `Cost.least_rise`.
pub fn Bands.lowest_rate(self, low: Amount, high: Amount) -> Percent {
  claim every cents in low.units..=high.units { result.units <= @rate_at(cents) }

  var lowest = @rate_of(high)
  for band in @lower {
    if low <= band.limit < high { lowest = min(lowest, band.rate) }
  }

  lowest
}

pub proof fn rises_over_stride(bands: Bands, from: Amount, to: Amount, rate: Int) {
  require to.units == from.units + stride.units
  require every cents in from.units..=to.units { rate <= bands.rate_at(cents) }
  claim bands.cents_at(to) >= bands.cents_at(from) + rate

  slice_at_least(bands, from.units, to.units, rate)
}

proof fn slice_at_least(bands: Bands, start: Int, end: Int, rate: Int) {
  require 0 <= start <= end
  require every below in start..end { bands.rate_at(below + 1) >= rate }
  claim bands.slices_through(end) >= bands.slices_through(start) + (end - start) * rate

  if start < end { slice_at_least(bands, start, end - 1, rate) }
}
