import ../figures { TypedAmount }
import ../rules/days { Day }
import ../rules/loans { Loan }
import ../today { today }
import ./editor
import ./form_parts { AmountInput, Buttons, DayInput, Name, NameInput }

pub view LoanForm(loan: Loan?) {
  var opened_on = today()

  fn save(name: Name, payoff: TypedAmount, good_through: Day, daily_interest: TypedAmount?) {
    editor.save(() => :loan(Loan {
      id: loan?.id else editor.new_id(),
      name: name.trim(),
      payoff: payoff.amount,
      good_through,
      daily_interest: daily_interest?.amount else 0,
    }))
  }

  <form on.submit={save(form)}>
    <NameInput name={loan?.name} example="Mortgage"/>
    <AmountInput
      name="payoff"
      label="Payoff figure"
      amount={loan?.payoff}
      hint="Take it from the lender's payoff letter. It's usually more than the balance."
    />
    <DayInput name="good_through" label="Good through" day={loan?.good_through else @opened_on}/>
    <AmountInput
      name="daily_interest"
      label="Interest for each day after that"
      amount={loan?.daily_interest}
      hint="The letter may call this the per diem."
    />
    <Buttons/>
  </form>
}
