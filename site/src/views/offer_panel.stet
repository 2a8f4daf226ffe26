// The controls for choosing an offer and changing its terms.
import icons { Icon }
import widgets/tabs
import ../desk
import ../figures { dollars }
import ../rules/offer { Offer }
import ../rules/sale { max_offers }
import ../words { offer_name }
import ./calendar { Calendar }
import ./help_field { HelpField }
import ./live_fields { AmountField, DayField, PercentField }
import ./price_slider { PriceSlider }

pub view OfferPanel() {
  <section class="panel offers" aria-label="Offers">
    <div class="tab-row">
      <tabs.Tabs
        id="offers"
        aria-label="Offers, and what each leaves the seller"
        items={desk.offers.map(offer => offer.id)}
        selected={desk.offer.id}
        on.select={desk.choose_offer(value)}
      >
        view label(id) {
          offer = desk.offers.first_where(it => it.id == id) else return
          <b>{offer_name(offer)}</b>
          " "
          <small>{dollars(desk.home.proceeds(offer))}</small>
        }
      </tabs.Tabs>
      if desk.offers.size < max_offers {
        <button
          class="ghost small"
          on.click={
            desk.add_offer()
            Window.focus("buyer")
          }
        >
          <Icon name={icons.plus}/>"Add offer"
        </button>
      }
    </div>
    <tabs.Panel id="offers"><Terms key={desk.offer.id} offer={desk.offer}/></tabs.Panel>
  </section>
}

view Terms(offer: Offer) {
  <div class="terms">
    <div class="price">
      <AmountField
        label="Sale price"
        amount={offer.price}
        on.enter={desk.change_offer(offer.id, it => it.price = value, control: "price")}
      />
      <PriceSlider
        price={offer.price}
        on.slide={desk.change_offer(offer.id, it => it.price = value, control: "slider")}
      />
    </div>
    <div class="closing">
      <DayField
        label="Closing day"
        day={offer.closing_day}
        on.enter={desk.change_offer(offer.id, it => it.closing_day = value, control: "closing day")}
      />
      <Calendar
        home={desk.home}
        offer={offer}
        on.pick={desk.change_offer(offer.id, it => it.closing_day = value)}
      />
    </div>
    <label class="buyer">
      "Buyer's name"
      <input
        id="buyer"
        maxlength="30"
        autocomplete="off"
        placeholder="Offer {offer.id}"
        value={offer.buyer}
        on.input={desk.change_offer(offer.id, it => it.buyer = copy value, control: "buyer")}
      />
    </label>
    <PercentField
      label="Buyer's agent"
      percent={offer.buyer_agent}
      on.enter={desk.change_offer(offer.id, it => it.buyer_agent = value, control: "buyer agent")}
    />
    <AmountField
      label="Repair credit"
      amount={offer.repair_credit}
      on.enter={desk.change_offer(
        offer.id,
        it => it.repair_credit = value,
        control: "repair credit",
      )}
    />
    <HelpField offer={offer}/>
    if desk.offers.size > 1 {
      <button class="ghost small remove" on.click={desk.remove_offer(offer)}>
        "Remove this offer"
      </button>
    }
  </div>
}
