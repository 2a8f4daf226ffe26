// The sale that's being worked on, which is saved in the browser.
import locale
import storage
import time
import ./example { example_sale }
import ./rules/days { Day }
import ./rules/proceeds { Offer }
import ./rules/sale { Sale }

var opened_on = today()
var chosen_id = 1
live slot = storage.slot("sale", example_sale(@opened_on), from_text: Sale.read)

pub live current = @slot.value
pub live home = @current.home
pub live offers = @current.offers

// The offer that's being edited. Another tab may have removed the one that was chosen.
pub live offer = @offers.first_where(it => it.id == @chosen_id) else @offers[0]

pub fn today() -> Day {
  now = Clock.now()
  locale.local_date(now) else time.date(now)
}

pub fn choose_offer(id: Int) { @chosen_id = id }

pub fn change(make_change: pure fn(edit Sale)) { @slot.change(make_change) }

pub fn change_offer(id: Int, make_change: pure fn(edit Offer)) {
  change(sale => {
    position = sale.offers.find_where(it => it.id == id) else return
    make_change(edit sale.offers[position])
  })
}

pub fn add_offer() {
  model = @offer
  change(sale => _ = sale.add_offer(model))
  @chosen_id = @offers[@offers.size - 1].id
}

pub fn remove_offer(id: Int) { change(sale => sale.remove_offer(id)) }
