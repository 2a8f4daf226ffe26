// The sale that's being worked on, which is saved in the browser.
import storage
import ./example { example_sale }
import ./history
import ./rules/offer { Offer }
import ./rules/sale { Entry, Outcome, Sale }
import ./today { today }
import ./words

var opened_on = today()
var chosen_id = 1

live slot = storage.slot(
  "sale",
  example_sale(@opened_on),
  from_text: Sale.read,
  on.outside_change: history.forget(),
)

pub live current = @slot.value
pub live home = @current.home
pub live offers = @current.offers
pub live is_unreadable = @slot.is_unreadable
pub live has_saved_sale = @slot.found is not none

// The offer that's being edited. Another tab may have removed the one that was chosen.
pub live offer = @offers.first_where(it => it.id == @chosen_id) else @offers[0]

pub fn choose_offer(id: Int) {
  @chosen_id = id
  history.end_step()
}

// A tab that was frozen may not have heard of another's changes, and mustn't undo past them.
pub fn latest() -> Sale {
  @slot.read_again()
  @current
}

// Changes the sale, saves it, and records that for Undo. `control` names the field that did it, if
// a run of its changes should be one step.
pub fn change<R: Owned>(make_change: pure fn(edit Sale) -> R, control: Str? = none) -> R {
  before = latest()
  answer = @slot.change(make_change)
  if @current != before { history.record(before, control) }
  answer
}

// This is only for Undo and Redo, since it records nothing.
pub fn restore(sale: Sale) { @slot.set(sale) }

pub fn change_offer(id: Int, make_change: pure fn(edit Offer), control: Str? = none) {
  change(sale => sale.change_offer(id, make_change), control: control)
}

pub fn add_offer() {
  model = @offer
  match change(sale => sale.add_offer(model)) {
    some(id) => choose_offer(id)

    // Another tab has just taken the last place, so go to the offer that it added.
    none => choose_offer(@offers[@offers.size - 1].id)
  }
}

pub fn remove_offer(removed: Offer) {
  change(sale => sale.remove_offer(removed.id))
  history.show_undo_toast("Removed {words.offer_name(removed)}.")
}

pub fn remove_entry(entry: Entry) -> Outcome {
  outcome = change(sale => sale.remove(entry))
  if outcome is :done { history.show_undo_toast("Removed {entry.name()}.") }
  outcome
}

// `name` is what to call the other sale in a sentence.
pub fn replace_sale(other: Sale, name: Str) {
  change(sale => sale = copy other)
  choose_offer(other.offers[0].id)
  history.show_undo_toast("Opened {name}.")
}
