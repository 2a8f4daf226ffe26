// An offer's closing cost help, in dollars or as a percentage.
import ../desk
import ../rules/help { Help, Unit }
import ../rules/offer { Offer }
import ./live_fields { AmountField, PercentField }

const label = "Closing cost help"

pub view HelpField(offer: Offer) {
  fn enter(entered: Help) {
    desk.change_offer(offer.id, it => it.closing_help = entered, control: "closing help")
  }

  fn choose(unit: Unit) {
    desk.change_offer(offer.id, it => it.closing_help = it.closing_help.in_unit(unit, it.price))
  }

  <div class="help">
    match offer.closing_help {
      :dollars(amount) => <AmountField
        label={label}
        amount={amount}
        on.enter={enter(:dollars(value))}
      />
      :percent(percent) => <PercentField
        label={label}
        percent={percent}
        on.enter={enter(:percent(value))}
      />
    }
    <div class="segmented" role="group" aria-label="Unit of the closing cost help">
      for unit in Unit.all {
        <button aria-pressed={unit == offer.closing_help.unit()} on.click={choose(unit)}>
          {unit.sign}
        </button>
      }
    </div>
  </div>
}
