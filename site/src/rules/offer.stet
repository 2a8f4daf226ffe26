// One buyer's terms, and how they're read from older links and saved sheets.
import json { Json }
import ./days { Day }
import ./help { Help }
import ./money { Amount, Percent }

// What differs from one buyer to the next.
pub data Offer {
  key id: Int,
  buyer: Text = "",
  price: Amount,
  closing_day: Day,
  buyer_agent: Percent = 0,
  repair_credit: Amount = 0,
  closing_help: Help = :dollars(0),
}

pub Offer is Json {
  version = 2

  fn upgrade(take old: OfferV1) -> Offer {
    Offer {
      id: old.id,
      buyer: old.buyer,
      price: old.price,
      closing_day: old.closing_day,
      buyer_agent: old.buyer_agent,
      repair_credit: old.repair_credit,
      closing_help: :dollars(old.closing_help),
    }
  }
}

// An offer in a link or a saved sheet from before its help could be a percentage.
data OfferV1 {
  id: Int,
  buyer: Text = "",
  price: Amount,
  closing_day: Day,
  buyer_agent: Percent = 0,
  repair_credit: Amount = 0,
  closing_help: Amount = 0,
}

pub OfferV1 is Json
