// The part of a cost's form in which its price bands are entered.
import icons { Icon }
import ../figures { TypedAmount, TypedPercent }
import ../rules/bands { Band, Bands, Limit, Reach, max_bands, min_bands }
import ../rules/money { Amount, Percent }
import ./form_parts { AmountInput, PercentInput }
import ./problems { Mistake }

table reach_label(reach: Reach) -> Str {
  :slice       => "Each rate on its own slice"
  :whole_price => "One rate on the whole price"
}

// What a band's fields hold when they're first drawn.
data Row { key id: Int, rate: Percent? = none, limit: Amount? = none }

fn rows_for(saved: Bands?) -> List<Row> {
  Bands { lower, top_rate, .. } = saved else return List.filled_by(min_bands, id => Row { id })
  List.filled_by(lower.size, id => Row { id, rate: lower[id].rate, limit: lower[id].limit })
    + [Row { id: lower.size, rate: top_rate }]
}

pub view BandFields(saved: Bands?, on.resize) {
  var rows = rows_for(saved)
  var next_id = @rows.size

  // The band that was last needs a limit now, so that's the next thing to type.
  fn add_row() {
    Window.focus("limit-{@rows[@rows.size - 1].id}")
    @rows.push(Row { id: @next_id })
    @next_id += 1
    on.resize()
  }

  <div class="bands" role="group" aria-label="Price bands" tabindex="-1">
    for choice in Reach.all {
      <label>
        <input
          type="radio"
          name="reach"
          value={choice.name}
          checked={choice == (saved?.reach else :slice)}
        />
        {reach_label(choice)}
      </label>
    }
    for i, row in @rows {
      <div class="band">
        <PercentInput name="bands[{row.id}].rate" label="Band {i + 1} rate" percent={row.rate}/>
        if i < @rows.size - 1 {
          <AmountInput
            id="limit-{row.id}"
            name="bands[{row.id}].limit"
            label="Band {i + 1} limit"
            amount={row.limit}
          />
        } else {
          <span class="rest muted">"for any higher price"</span>
        }
        <button
          type="button"
          class="ghost icon small"
          aria-label="Remove band {i + 1}"
          disabled={@rows.size == min_bands}
          on.click={
            @rows.retain(other => other.id != row.id)
            on.resize()
          }
        >
          <Icon name={icons.x}/>
        </button>
      </div>
    }
    <small class="muted">"A price exactly at a limit is in the lower band."</small>
    <button type="button" class="small" disabled={@rows.size == max_bands} on.click={add_row()}>
      <Icon name={icons.plus}/>"Add a band"
    </button>
  </div>
}

pub data TypedBand { rate: TypedPercent, limit: TypedAmount? }

fn limit_of(band: TypedBand) -> Limit? { Limit.of(try band.limit?.amount) }

pub fn read_bands(typed: [TypedBand], reach: Reach) -> Bands {
  var lower = List<Band>()
  for i, band in typed[..typed.size - 1] {
    limit = limit_of(band)
      else fail Mistake { text: "Band {i + 1} needs a limit that's above $0 and below $1 billion." }
    lower.push(Band { rate: band.rate.percent, limit })
  }

  top_rate = typed[typed.size - 1].rate.percent
  if not bands.limits_rise(lower) {
    fail Mistake { text: "Each limit has to be higher than the one before." }
  }

  if reach == :whole_price and not bands.rates_never_fall(lower, top_rate) {
    fail Mistake { text: "On the whole price, a rate can't be lower than the one before." }
  }

  Bands { lower, top_rate, reach }
}
