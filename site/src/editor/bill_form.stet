import ../figures { TypedAmount }
import ../rules/bills { Bill, Cycle, Payment, Term }
import ../rules/days { Day }
import ../words { cycle_name }
import ./editor
import ./form_parts { AmountInput, Buttons, DayInput, Name, NameInput }
import ./problems { Mistake, Problem }

const start_hint = "Earlier bills aren't counted. Start no later than the closing, and no later than the oldest unpaid bill."

pub view BillForm(bill: Bill?) {
  var cycle: Cycle? = if bill?.term is some(:repeats(saved)) { saved } else { none }
  var is_paid = bill?.payment is some(:prepaid | :kept_up)
  var keeps_paying = bill?.payment == :kept_up

  // The form only has a field for `last_day` if the bill doesn't repeat.
  fn save(name: Name, amount: TypedAmount, first_day: Day, last_day: Day?) {
    term: Term = if @cycle is some(cycle) { :repeats(cycle) } else { :once(last_day else return) }
    editor.save(() => {
      if not bills.is_in_order(first_day, term) {
        fail Mistake { text: "The last day can't come before the first." }
      }

      :bill(Bill {
        id: bill?.id else editor.new_id(),
        name: name.trim(),
        amount: amount.amount,
        first_day,
        term,
        payment: payment_for(@is_paid, @keeps_paying and @cycle is not none),
      })
    })
  }

  <form on.submit={save(form)}>
    <NameInput name={bill?.name} example="Property tax"/>
    <AmountInput name="amount" label="Amount of one bill" amount={bill?.amount}/>
    <label>
      "It comes"
      <select value={edit @cycle}>
        <option value="">"Once"</option>
        for choice in Cycle.all {
          <option value={choice.name}>"Every {cycle_name(choice)}"</option>
        }
      </select>
    </label>
    <DayInput
      name="first_day"
      label="First day it covers"
      day={bill?.first_day}
      hint={if @cycle is none { "" } else { start_hint }}
    />
    if @cycle is none {
      <DayInput name="last_day" label="Last day it covers" day={last_day_of(bill)}/>
    }
    <Problem cause={:mistake}/>
    <label><input type="checkbox" checked={edit @is_paid}/>"The seller has paid this bill"</label>
    if @is_paid and @cycle is not none {
      <label>
        <input type="checkbox" checked={edit @keeps_paying}/>
        "They'll also pay each new one until closing"
      </label>
    }
    <small class="muted">
      if @is_paid {
        "The buyer pays the seller back for the buyer's days."
      } else {
        "The buyer will pay it, and is credited with the seller's days."
      }
    </small>
    <Buttons/>
  </form>
}

table payment_for(is_paid: Bool, keeps_paying: Bool) -> Payment {
  false | _     => :unpaid
  true  | false => :prepaid
  true  | true  => :kept_up
}

fn last_day_of(bill: Bill?) -> Day? {
  if bill?.term is some(:once(last_day)) { last_day } else { none }
}
