import time
import ./days { Closing, Day, Party }

pub fn day(text: Str) -> Day { time.Date.parse(text) else panic("that isn't a date") }

pub fn closing_on(text: Str, belongs_to: Party = :buyer) -> Closing {
  Closing { day: day(text), belongs_to }
}
