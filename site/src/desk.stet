// The sale that's being worked on, which is saved in the browser.
import storage
import extra/undo
import widgets/toasts
import ./example { example_sale }
import ./rules/offer { Offer }
import ./rules/sale { Entry, Outcome, Sale }
import ./today { today }
import ./words

var opened_on = today()
var chosen_id = 1
var history = undo.History<Sale>.new()

// The control that made the latest change, if its next one should join the same step of Undo.
var last_control: Text? = none

live slot = storage.slot(
  "sale",
  example_sale(@opened_on),
  from_text: Sale.read,
  on.outside_change: forget_history(),
)

pub live current = @slot.value
pub live home = @current.home
pub live offers = @current.offers
pub live can_undo = @history.can_undo()
pub live can_redo = @history.can_redo()
pub live is_unreadable = @slot.is_unreadable
pub live has_saved_sale = @slot.found is not none

// The offer that's being edited. Another tab may have removed the one that was chosen.
pub live offer = @offers.first_where(it => it.id == @chosen_id) else @offers[0]

pub fn choose_offer(id: Int) { (@chosen_id, @last_control) = (id, none) }

// A run of changes from one `control`, such as the keys of a price, is undone all at once. It
// lasts until `end_step`.
pub fn change<R: Owned>(make_change: pure fn(edit Sale) -> R, control: Str? = none) -> R {
  before = latest()
  answer = @slot.change(make_change)
  if @current == before { return answer }
  if control is none or control != @last_control { @history.record(before) }
  @last_control = control
  offer_undo.stop()
  answer
}

pub fn end_step() { @last_control = none }

pub fn change_offer(id: Int, make_change: pure fn(edit Offer), control: Str? = none) {
  change(sale => sale.change_offer(id, make_change), control: control)
}

pub fn add_offer() {
  model = @offer
  change(sale => _ = sale.add_offer(model))
  choose_offer(@offers[@offers.size - 1].id)
}

pub fn remove_offer(removed: Offer) {
  change(sale => sale.remove_offer(removed.id))
  offer_undo("Removed {words.offer_name(removed)}.")
}

pub fn remove_entry(entry: Entry) -> Outcome {
  outcome = change(sale => sale.remove(entry))
  if outcome is :done { offer_undo("Removed {entry.name()}.") }
  outcome
}

// `name` is what to call the other sale in a sentence.
pub fn replace_sale(other: Sale, name: Str) {
  change(sale => sale = copy other)
  choose_offer(other.offers[0].id)
  offer_undo("Opened {name}.")
}

pub fn undo_step() {
  var sale = latest()

  // An entry that was put back has left a step that changes nothing, so go past any of those.
  while @history.undo(edit sale) and sale == @current {}
  restore(sale)
}

pub fn redo_step() {
  var sale = latest()
  while @history.redo(edit sale) and sale == @current {}
  restore(sale)
}

// A tab that was frozen may not have heard of another's changes, and mustn't undo past them.
pub fn latest() -> Sale {
  @slot.read_again()
  @current
}

fn restore(sale: Sale) {
  @slot.set(sale)
  @last_control = none
  offer_undo.stop()
}

// Otherwise Undo would erase what another tab has done.
fn forget_history() {
  @history.clear()
  @last_control = none
  offer_undo.stop()
}

// Any later change stops this, since its button would then undo the wrong one.
action offer_undo(notice: Text) {
  restart if running

  if await toasts.show_with_button(notice, "Undo that") { undo_step() }
}
