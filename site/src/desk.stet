// The sale that's being worked on, which is saved in the browser.
import locale
import storage
import time
import extra/undo
import widgets/toasts
import ./example { example_sale }
import ./rules/days { Day }
import ./rules/offer { Offer }
import ./rules/sale { Entry, Outcome, Sale }
import ./words

var opened_on = today()
var chosen_id = 1
var history = undo.History<Sale>.new()

// The control that made the latest change, if its next one should join the same step of Undo.
var last_control: Text? = none

// `name` is what to call it in a sentence, such as "the example".
pub data Replacement { sale: Sale, name: Text }

// Another sheet, while the person is asked whether it should replace their own.
pub var proposed: Replacement? = none

live slot = storage.slot(
  "sale",
  example_sale(@opened_on),
  from_text: Sale.read,
  on.outside_change: forget_history(),
)

pub live current = @slot.value
pub live home = @current.home
pub live offers = @current.offers
pub live can_undo = @history.can_undo()
pub live can_redo = @history.can_redo()
pub live is_unreadable = @slot.is_unreadable

// The offer that's being edited. Another tab may have removed the one that was chosen.
pub live offer = @offers.first_where(it => it.id == @chosen_id) else @offers[0]

// A device's clock can say anything. The example's dates run from a month before today to two
// months after, and these leave room for them.
const earliest_today = time.Date { year: days.first_year, month: 2, day: 1 }
const latest_today = time.Date { year: days.last_year, month: 10, day: 31 }

pub fn today() -> Day {
  now = Clock.now()
  date = locale.local_date(now) else time.date(now)
  max(earliest_today, min(date, latest_today))
}

pub fn choose_offer(id: Int) { (@chosen_id, @last_control) = (id, none) }

// A run of changes from one `control`, such as the keys of a price, is undone all at once. It
// lasts until `end_step`.
pub fn change<R: Owned>(make_change: pure fn(edit Sale) -> R, control: Str? = none) -> R {
  before = latest()
  answer = @slot.change(make_change)
  if @current == before { return answer }
  if control is none or control != @last_control { @history.record(before) }
  @last_control = control
  offer_undo.stop()
  answer
}

pub fn end_step() { @last_control = none }

pub fn change_offer(id: Int, make_change: pure fn(edit Offer), control: Str? = none) {
  change(sale => sale.change_offer(id, make_change), control: control)
}

pub fn add_offer() {
  model = @offer
  change(sale => _ = sale.add_offer(model))
  choose_offer(@offers[@offers.size - 1].id)
}

pub fn remove_offer(removed: Offer) {
  change(sale => sale.remove_offer(removed.id))
  offer_undo("Removed {words.offer_name(removed)}.")
}

pub fn remove_entry(entry: Entry) -> Outcome {
  outcome = change(sale => sale.remove(entry))
  if outcome is :done { offer_undo("Removed {entry.name()}.") }
  outcome
}

pub fn start_blank() {
  in_a_month = today().plus_months(1) else panic("today is far from the year 9999")
  open(Sale.blank(in_a_month), "a blank sheet")
}

pub fn open_example() { open(example_sale(today()), "the example") }

// Undo doesn't outlast the page, so this asks first if there's a saved sheet to lose.
pub fn open(other: Sale, name: Str) {
  if other == latest() { return }
  @proposed = Replacement { sale: other, name }
  if @slot.found is none { accept_proposed() }
}

pub fn accept_proposed() {
  other = @proposed.take() else return
  change(sale => sale = copy other.sale)
  choose_offer(other.sale.offers[0].id)
  offer_undo("Opened {other.name}.")
}

pub fn decline_proposed() { @proposed = none }

pub fn undo_step() {
  var sale = latest()

  // An entry that was put back has left a step that changes nothing, so go past any of those.
  while @history.undo(edit sale) and sale == @current {}
  restore(sale)
}

pub fn redo_step() {
  var sale = latest()
  while @history.redo(edit sale) and sale == @current {}
  restore(sale)
}

// A tab that was frozen may not have heard of another's changes, and mustn't undo past them.
fn latest() -> Sale {
  @slot.read_again()
  @current
}

fn restore(sale: Sale) {
  @slot.set(sale)
  @last_control = none
  offer_undo.stop()
}

// Otherwise Undo would erase what another tab has done.
fn forget_history() {
  @history.clear()
  @last_control = none
  offer_undo.stop()
}

// Any later change stops this, since its button would then undo the wrong one.
action offer_undo(notice: Text) {
  restart if running

  if await toasts.show_with_button(notice, "Undo that") { undo_step() }
}
