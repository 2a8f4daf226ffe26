import ../figures { TypedAmount, TypedPercent, short_dollars }
import ../rules/bands { Bands, Reach }
import ../rules/costs { Basis, Bracket, Cost, Kind }
import ../rules/money { Amount, Percent, Usd }
import ./band_fields { BandFields, TypedBand }
import ./editor
import ./form_parts { AmountInput, Buttons, Name, NameInput, PercentInput }
import ./problems { Mistake, Problem }

table Method  | label: Str {
  percent     | "A percentage of the price"
  flat        | "A fixed amount"
  per_bracket | "So much for each $100, $500 or $1,000"
  by_bands    | "By price bands"
}

const no_amount = Mistake { text: "Say how much it is." }

// What the fields hold when the form opens.
data Start {
  method: Method,
  percent: Percent? = none,
  amount: Amount? = none,
  bracket: Bracket = :five_hundred,
  bands: Bands? = none,
}

fn start_for(kind: Kind, basis: Basis?) -> Start {
  match basis {
    none => Start { method: if kind == :commission { :percent } else { :flat } }
    some(:percent(percent)) => Start { method: :percent, percent }
    some(:flat(amount)) => Start { method: :flat, amount }
    some(:per_bracket(amount, bracket)) => Start { method: :per_bracket, amount, bracket }
    some(:by_bands(bands)) => Start { method: :by_bands, bands }
  }
}

pub view CostForm(kind: Kind, cost: Cost?) {
  var start = start_for(kind, cost?.basis)
  var method = @start.method
  var bracket = @start.bracket

  // The form has fields for just one of `percent`, `amount` and `bands`, which comes with `reach`.
  fn basis_from(
    percent: TypedPercent?,
    amount: TypedAmount?,
    bands: [TypedBand],
    reach: Reach?,
  ) -> Basis {
    match @method {
      :percent => :percent(percent?.percent else fail no_amount)
      :flat => :flat(amount?.amount else fail no_amount)
      :per_bracket => :per_bracket(amount?.amount else fail no_amount, @bracket)
      :by_bands =>
        :by_bands(band_fields.read_bands(bands, reach else panic("one is always chosen")))
    }
  }

  fn save(
    name: Name,
    percent: TypedPercent?,
    amount: TypedAmount?,
    bands: List<TypedBand>,
    reach: Reach?,
    minimum: TypedAmount?,
    maximum: TypedAmount?,
  ) {
    editor.save(() => {
      basis = basis_from(percent, amount, bands, reach)
      if not costs.is_possible(basis) {
        fail Mistake { text: "That would come to more than the price." }
      }

      if not costs.are_sound_bounds(basis, minimum?.amount, maximum?.amount) {
        fail Mistake { text: "The minimum can't be more than the maximum." }
      }

      :cost(Cost {
        id: cost?.id else editor.new_id(),
        name: name.trim(),
        kind,
        basis,
        minimum: minimum?.amount,
        maximum: maximum?.amount,
      })
    })

    problems.scroll_to(:mistake)
  }

  <form on.submit={save(form)}>
    <NameInput
      name={cost?.name}
      example={if kind == :commission { "Listing agent" } else { "Transfer tax" }}
    />
    <label>
      "Charged as"
      <select value={edit @method}>
        for choice in Method.all { <option value={choice.name}>{choice.label}</option> }
      </select>
    </label>
    if @method == :percent {
      <PercentInput name="percent" label="Percentage" percent={@start.percent}/>
    } else if @method == :by_bands {
      <BandFields saved={@start.bands} on.resize={problems.clear(:mistake)}/>
    } else {
      <AmountInput name="amount" label="Amount" amount={@start.amount} required/>
    }
    if @method == :per_bracket {
      <label>
        "For each"
        <select value={edit @bracket}>
          for choice in Bracket.all {
            <option value={choice.name}>
              "{short_dollars(Usd.units(choice.cents))} of the price, or part of it"
            </option>
          }
        </select>
      </label>
    }
    if @method != :flat {
      <div class="bounds">
        <AmountInput name="minimum" label="Minimum" placeholder="None" amount={cost?.minimum}/>
        <AmountInput name="maximum" label="Maximum" placeholder="None" amount={cost?.maximum}/>
      </div>
    }
    <Problem cause={:mistake}/>
    <Buttons/>
  </form>
}
