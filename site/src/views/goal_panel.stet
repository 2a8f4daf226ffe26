// The price that each offer would need for the seller to keep a given sum.
import ../desk
import ../figures { dollars, short_dollars }
import ../rules/goal { Step }
import ../rules/money { Amount, Usd, max_amount }
import ../rules/offer { Offer }
import ../words { offer_name }
import ./live_fields { AmountField }
import ./warning { Warning }

pub view GoalPanel() {
  <section class="panel goal">
    <header>
      <hgroup>
        <h2>"Work backward"</h2>
        <p>
          "The lowest price, in steps of {step_name(desk.current.step)}, that {aim(desk.current.goal)}."
        </p>
      </hgroup>
      <div class="choices screen-only">
        <AmountField
          label="Seller's goal"
          amount={desk.current.goal}
          on.enter={desk.change(sale => sale.goal = value, control: "goal")}
        />
        <label>
          "In steps of"
          <select value={desk.current.step} on.change={desk.change(sale => sale.step = value)}>
            for step in Step.all {
              <option value={step.name}>{step_name(step)}</option>
            }
          </select>
        </label>
      </div>
    </header>
    <ul>
      for offer in desk.offers {
        <li>
          <b>{offer_name(offer)}</b>
          match goal.price_for(desk.home, offer, desk.current.goal, desk.current.step) {
            :price(price) => <Suggestion offer={offer} price={price}/>
            :out_of_reach => <p class="danger">
              "No price up to {short_dollars(max_amount)} gets there."
            </p>
            :costs_too_high => <p class="danger">
              "Commissions and fees take over {goal.max_cost_percent}% of the price. Check their rates."
            </p>
          }
        </li>
      }
    </ul>
  </section>
}

view Suggestion(offer: Offer, price: Amount) {
  live misses = goal.misses_from(desk.home, offer, desk.current.goal, desk.current.step, price)

  <strong>{short_dollars(price)}</strong>
  <p>"leaves {dollars(desk.home.proceeds(Offer { ..offer, price }))}"</p>
  <p>{compare(price, offer.price)}</p>
  <Warning sentences={words.bill_warnings(desk.home, offer) + @misses.map(words.miss_warning)}/>
  <button
    class="small screen-only"
    aria-label="Use this price for {offer_name(offer)}"
    disabled={price == offer.price}
    on.click={
      desk.change_offer(offer.id, it => it.price = price)
      desk.choose_offer(offer.id)
    }
  >
    "Use this price"
  </button>
}

fn step_name(step: Step) -> Text { short_dollars(Usd.units(step.cents)) }

fn aim(wanted: Amount) -> Text {
  if wanted == 0 { "breaks even" } else { "leaves {short_dollars(wanted)}" }
}

fn compare(needed: Amount, offered: Amount) -> Text {
  if needed == offered { return "just what's offered" }
  "{short_dollars((needed - offered).abs())} {if needed > offered { "above" } else { "below" }} the offer"
}
