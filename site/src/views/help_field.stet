// An offer's closing cost help, in dollars or as a percentage.
import ../desk
import ../rules/help { Help }
import ../rules/proceeds { Offer }
import ./live_fields { AmountField, PercentField }

const label = "Closing cost help"

pub view HelpField(offer: Offer) {
  fn enter(entered: Help) {
    desk.change_offer(offer.id, it => it.closing_help = entered, control: "closing help")
  }

  match offer.closing_help {
    :dollars(amount) => <AmountField
      label={label}
      amount={amount}
      on.enter={enter(:dollars(value))}
    />
    :percent(percent) => <PercentField
      label={label}
      percent={percent}
      on.enter={enter(:percent(value))}
    />
  }
}
