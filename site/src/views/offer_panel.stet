// The controls for choosing an offer and changing its terms.
import icons { Icon }
import widgets/tabs
import ../desk
import ../figures { dollars, short_dollars }
import ../rules/money { Amount, Usd, max_amount }
import ../rules/offer { Offer }
import ../rules/sale { max_offers }
import ../words { offer_name }
import ./calendar { Calendar }
import ./finger { Finger }
import ./help_field { HelpField }
import ./live_fields { AmountField, DayField, PercentField }

pub view OfferPanel() {
  <section class="panel offers" aria-label="Offers">
    <div class="tab-row">
      <tabs.Tabs
        id="offers"
        aria-label="Offers, and what each leaves the seller"
        items={desk.offers.map(offer => offer.id)}
        selected={desk.offer.id}
        on.select={desk.choose_offer(value)}
      >
        view label(id) {
          offer = desk.offers.first_where(it => it.id == id) else return
          <b>{offer_name(offer)}</b>
          " "
          <small>{dollars(desk.home.proceeds(offer))}</small>
        }
      </tabs.Tabs>
      if desk.offers.size < max_offers {
        <button
          class="ghost small"
          on.click={
            desk.add_offer()
            Window.focus("buyer")
          }
        >
          <Icon name={icons.plus}/>"Add offer"
        </button>
      }
    </div>
    <tabs.Panel id="offers"><Terms key={desk.offer.id} offer={desk.offer}/></tabs.Panel>
  </section>
}

view Terms(offer: Offer) {
  <div class="terms">
    <div class="price">
      <AmountField
        label="Sale price"
        amount={offer.price}
        on.enter={desk.change_offer(offer.id, it => it.price = value, control: "price")}
      />
      <PriceSlider
        price={offer.price}
        on.slide={desk.change_offer(offer.id, it => it.price = value, control: "slider")}
      />
    </div>
    <div class="closing">
      <DayField
        label="Closing day"
        day={offer.closing_day}
        on.enter={desk.change_offer(offer.id, it => it.closing_day = value, control: "closing day")}
      />
      <Calendar
        home={desk.home}
        offer={offer}
        on.pick={desk.change_offer(offer.id, it => it.closing_day = value)}
      />
    </div>
    <label class="buyer">
      "Buyer's name"
      <input
        id="buyer"
        maxlength="30"
        autocomplete="off"
        placeholder="Offer {offer.id}"
        value={offer.buyer}
        on.input={desk.change_offer(offer.id, it => it.buyer = copy value, control: "buyer")}
      />
    </label>
    <PercentField
      label="Buyer's agent"
      percent={offer.buyer_agent}
      on.enter={desk.change_offer(offer.id, it => it.buyer_agent = value, control: "buyer agent")}
    />
    <AmountField
      label="Repair credit"
      amount={offer.repair_credit}
      on.enter={desk.change_offer(
        offer.id,
        it => it.repair_credit = value,
        control: "repair credit",
      )}
    />
    <HelpField offer={offer}/>
    if desk.offers.size > 1 {
      <button class="ghost small remove" on.click={desk.remove_offer(offer)}>
        "Remove this offer"
      </button>
    }
  </div>
}

const notches = 100

// The slider's range is centered on the last price that came from anywhere else.
view PriceSlider(price: Amount, on.slide: Amount) {
  var slid_to: Amount? = none
  var slid_from = 0
  var finger = Finger.lifted
  live center = if @slid_to == price { @slid_from } else { price.to_int(:down) }
  live notch = notch_for(@center)
  live low = max(0, @center / @notch - notches / 2) * @notch

  fn slide(to: Int) {
    // A browser moves its slider to a finger as soon as that lands, even if it goes on to scroll.
    if @finger is not (:lifted | :dragging) { return }
    amount = Amount.of(Usd(to)) else return
    (@slid_from, @slid_to) = (@center, amount)
    on.slide(amount)
  }

  // A very short swipe counts as a tap, so a finger's press mustn't be passed on as the mouse's.
  <input
    type="range"
    aria-label="Slide the price"
    aria-valuetext={short_dollars(price)}
    min={@low}
    max={min(@low + notches * @notch, max_amount.to_int(:down))}
    step={@notch}
    value={price.to_int(:down)}
    on.input={slide(value)}
    on.touchstart={@finger.follow(event.handle)}
    on.touchmove={@finger.follow(event.handle)}
    on.touchend={@finger.follow(event.handle)}
    on.touchcancel={@finger.follow(event.handle)}
    on.pointerdown={if event.touch { event.prevent_default() }}
  />
}

// With no price yet, the slider spans the first million.
table notch_for(price: Int) -> Int {
  1..=199_999         => 500
  200_000..=1_999_999 => 1000
  else                => 10_000
}
