// The prices just above which a charge's rate rises on the whole price, so that asking more can
// leave less.
import ./bands { Limit }
import ./costs { Cost }
import ./home { Home }
import ./money { Amount, Usd }
import ./offer { Offer }

// Each limit of a whole-price charge is a jump.
pub spec fn is_jump(home: Home, price: Amount) -> Bool {
  any cost in home.costs {
    cost.basis is :by_bands(bands)
      and bands.reach == :whole_price
      and any band in bands.lower { band.limit == price }
  }
}

// Returns each jump once, lowest first.
pub fn jumps_of(home: Home) -> List<Limit> {
  claim never panics
  claim terminates
  claim every price: Amount {
    is_jump(home, price) == any jump in result { jump == price }
  }

  claim every i, jump in result {
    every j in 0..i { result[j] < jump }
  }

  Set.of(home.costs.flat_map(whole_price_limits)).keys().sorted()
}

fn whole_price_limits(cost: Cost) -> List<Limit> {
  match cost.basis {
    :by_bands(bands) if bands.reach == :whole_price => bands.lower.map(band => band.limit)
    else => []
  }
}

// A lower price that would leave the seller `gain` more at closing.
pub data BetterPrice { price: Amount, gain: Usd }

spec fn cents_kept(home: Home, offer: Offer, price: Amount) -> Int {
  home.proceeds(Offer { ..offer, price }).units
}

// Finds the jump below an offer's price that leaves the most, if it leaves more than the offer.
pub fn better_price(home: Home, offer: Offer) -> BetterPrice? {
  require home.is_in_range()
  claim never panics
  claim terminates

  // Entering the price that's named leaves just that much more.
  spec offered = home.proceeds(offer).units
  claim if result is some(better) {
    is_jump(home, better.price)
      and better.price < offer.price
      and better.gain > 0
      and cents_kept(home, offer, better.price) == offered + better.gain.units
  }

  // If any lower jump leaves more, then it's named, or a better one, or a higher one that ties.
  claim every jump: Amount {
    spec gain = cents_kept(home, offer, jump) - offered
    if is_jump(home, jump) and jump < offer.price and gain > 0 {
      result is some(better)
        and (better.gain.units > gain or (better.gain.units == gain and better.price >= jump))
    }
  }

  // The rest of the proceeds is the same at any price.
  offered_net = home.net_price(offer, offer.price)
  var best: BetterPrice? = none
  for jump in jumps_of(home) {
    if jump >= offer.price { break }
    gain = home.net_price(offer, jump) - offered_net
    if gain > 0 and gain >= (best?.gain else 0) { best = BetterPrice { price: jump, gain } }
  }

  best
}
