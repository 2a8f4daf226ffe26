// The dialog in which a line of the sheet is added, changed or removed.
import widgets/dialog
import ../desk
import ../rules/bills { Bill }
import ../rules/costs { Cost, Kind }
import ../rules/loans { Loan }
import ../rules/sale { Entry, Outcome }
import ../rules/sheet { Item, Section }
import ./bill_form { BillForm }
import ./cost_form { CostForm }
import ./loan_form { LoanForm }
import ./problems { Mistake, Problem }

// What the dialog is about. It holds none for a line that's being added.
pub type Subject = cost(Kind, Cost?) | loan(Loan?) | bill(Bill?)

var subject: Subject? = none

// The line as the form first showed it, or none if it's being added. Save and Remove act only if
// the sheet still has it just so.
pub live seen = @subject?.entry()

pub fn open(take chosen: Subject) {
  @subject = chosen
  problems.clear_all()
}

pub fn close() { @subject = none }

// A removed line's id mustn't be used again, since another tab may still have that line open.
pub fn new_id() -> Int { Random.below(1 << 50) }

pub fn save(read_form: fn() -> Entry fails Mistake) {
  entry = read_form() catch mistake { return problems.report(:mistake, mistake.text) }
  line = @seen
  finish(desk.change(sale => sale.save(entry, seen: line)))
}

pub fn remove() {
  if @seen is some(line) { finish(desk.remove_entry(line)) }
}

fn finish(outcome: Outcome) {
  reason = match outcome {
    :done => return close()
    :too_large => "That would make the sheet too large to add up."
    :out_of_date => "This line has changed since you opened it. Cancel, and open it again."
    :gone => "This line is no longer on the sheet."
  }

  problems.report(:refusal, reason)
  problems.scroll_to(:refusal)
}

// The other lines are an offer's terms, which have their own fields.
pub fn subject_of(item: Item) -> Subject? {
  match item {
    :cost(cost) => :cost(cost.kind, cost)
    :loan(loan) => :loan(loan)
    :bill(bill) => :bill(bill)
    :price | :buyer_agent | :repair_credit | :closing_help => none
  }
}

pub fn addition_to(section: Section) -> Subject? {
  match section {
    :commissions => :cost(:commission, none)
    :fees => :cost(:fee, none)
    :loans => :loan(none)
    :bills => :bill(none)
    :price | :credits => none
  }
}

fn Subject.entry(self) -> Entry? {
  match self {
    :cost(_, cost) => :cost(try cost)
    :loan(loan) => :loan(try loan)
    :bill(bill) => :bill(try bill)
  }
}

pub fn Subject.title(self) -> Text {
  match self {
    :cost(:commission, none) => "Add a commission"
    :cost(:fee, none) => "Add a tax or fee"
    :cost(_, some(cost)) => cost.name
    :loan(none) => "Add a loan"
    :loan(some(loan)) => loan.name
    :bill(none) => "Add a bill"
    :bill(some(bill)) => bill.name
  }
}

// A stray click outside an AlertDialog doesn't lose a half-filled form.
pub view Editor() {
  if @subject is some(subject) {
    <dialog.AlertDialog
      role="dialog"
      class="editor"
      aria-label={subject.title()}
      on.close={close()}
      on.input={problems.clear(:mistake)}
    >
      <h2>{subject.title()}</h2>
      <Problem cause={:refusal}/>
      match subject {
        :cost(kind, cost) => <CostForm key={cost?.id} kind={kind} cost={cost}/>
        :loan(loan) => <LoanForm key={loan?.id} loan={loan}/>
        :bill(bill) => <BillForm key={bill?.id} bill={bill}/>
      }
    </dialog.AlertDialog>
  }
}
