// The headline figure, beside a house that's filled by where its price goes.
import locale
import ../figures { dollars, short_dollars, signed_dollars }
import ../house { Point }
import ../rules/home { Home }
import ../rules/money { Usd }
import ../rules/offer { Offer }
import ../rules/sheet { Subtotal }
import ../words { offer_name }
import ./figure_width
import ./warning { Warning }

pub view Summary(home: Home, offer: Offer) {
  live kept = home.proceeds(offer)
  live subtotals = sheet.subtotals(home, offer)

  <section
    class="panel summary screen-only"
    class.short={@kept < 0}
    style.--figure-width={figure_width.widest_in(dollars(@kept.abs()))}
    aria-label="Where the price goes"
  >
    <House subtotals={@subtotals} kept={@kept}/>
    <div class="figures">
      <h2>
        if @kept < 0 { "The seller has to bring " } else { "The seller keeps " }
        <strong>{dollars(@kept.abs())}</strong>
      </h2>
      <p>{explain(@kept, offer)}</p>
      <Warning sentences={words.bill_warnings(home, offer) + words.jump_warnings(home, offer)}/>
      <dl>
        for subtotal in @subtotals {
          <div data-part={subtotal.section.name}>
            <dt>{subtotal.section.title}</dt>
            <dd>{signed_dollars(subtotal.amount)}</dd>
          </div>
        }
      </dl>
    </div>
  </section>
}

fn explain(kept: Usd, offer: Offer) -> Text {
  if offer.price == 0 {
    return "Enter a sale price, and add the loans, fees and bills on the sheet below."
  }

  terms = "{offer_name(offer)}, at {short_dollars(offer.price)} on {locale.date(offer.closing_day)}"
  if kept < 0 { return "{terms}, doesn't cover what the seller owes." }
  cents = kept.units * 100 / offer.price.units
  "{terms}, leaves {cents}¢ of each dollar."
}

view House(subtotals: [Subtotal], kept: Usd) {
  <svg viewBox="-130 -6 260 232" role="img" aria-label="A house, divided by where its price goes">
    <rect class="chimney" x="56" y="18" width="22" height="48"/>
    <polygon class="walls" points={corners(house.band(0.0, 1.0))}/>
    sizes = subtotals.map(subtotal => max(-subtotal.amount, 0)) + [max(kept, 0)]
    for i, size in sizes key i {
      if size == 0 { continue }
      share_above = F64(sizes[..i].sum()) / F64(sizes.sum())
      share_through = F64(sizes[..=i].sum()) / F64(sizes.sum())
      <polygon
        data-part={subtotals.get(i)?.section.name else "kept"}
        points={corners(house.band(share_above, share_through))}
      />
    }
    <polygon class="outline" points={corners(house.band(0.0, 1.0))}/>
    <path class="outline" d="M-128 220H128"/>
    <g class="trim">
      <circle cx="0" cy="54" r="13"/>
      <path d="M-17 220v-48a17 17 0 0 1 34 0v48M9 192v5"/>
      <path d="M-78 156h38v38h-38zM-59 156v38M-78 175h38M40 156h38v38h-38zM59 156v38M40 175h38"/>
    </g>
  </svg>
}

fn corners(points: [Point]) -> Text {
  points.map(((x, y)) => "{x.to_fixed(3)},{y.to_fixed(3)}").join(" ")
}
