// The sale that's being worked on, which is saved in the browser.
import locale
import storage
import time
import ./example { example_sale }
import ./rules/days { Day }
import ./rules/sale { Sale }

var opened_on = today()
live slot = storage.slot("sale", example_sale(@opened_on), from_text: Sale.read)

pub live current = @slot.value
pub live home = @current.home
pub live offers = @current.offers

pub fn today() -> Day {
  now = Clock.now()
  locale.local_date(now) else time.date(now)
}
