import ../figures { TypedAmount, TypedPercent, short_dollars }
import ../rules/costs { Basis, Bracket, Cost, Kind }
import ../rules/money { Amount, Usd }
import ../rules/sale { Entry }
import ./editor
import ./form_parts { AmountInput, Buttons, Name, NameInput }

table Method  | label: Str {
  percent     | "A percentage of the price"
  flat        | "A fixed amount"
  per_bracket | "So much for each $100, $500 or $1,000"
}

// What the fields hold when the form opens.
data Start {
  method: Method,
  percent: Text = "",
  amount: Amount? = none,
  bracket: Bracket = :five_hundred,
}

fn start_for(kind: Kind, basis: Basis?) -> Start {
  match basis {
    none => Start { method: if kind == :commission { :percent } else { :flat } }
    some(:percent(percent)) => Start { method: :percent, percent: "{TypedPercent { percent }}" }
    some(:flat(amount)) => Start { method: :flat, amount }
    some(:per_bracket(amount, bracket)) => Start { method: :per_bracket, amount, bracket }
  }
}

pub view CostForm(kind: Kind, cost: Cost?) {
  var start = start_for(kind, cost?.basis)
  var method = @start.method
  var bracket = @start.bracket
  var is_too_high = false

  // The form has a field for just one of `percent` and `amount`.
  fn save(name: Name, percent: TypedPercent?, amount: TypedAmount?) {
    basis: Basis = match @method {
      :percent => :percent(percent?.percent else return)
      :flat => :flat(amount?.amount else return)
      :per_bracket => :per_bracket(amount?.amount else return, @bracket)
    }

    @is_too_high = not costs.is_possible(basis)
    if @is_too_high { return }
    editor.save(:cost(Cost { id: cost?.id else editor.new_id(), name: name.trim(), kind, basis }))
  }

  <form on.submit={save(form)} on.input={@is_too_high = false}>
    <NameInput
      name={cost?.name}
      example={if kind == :commission { "Listing agent" } else { "Transfer tax" }}
    />
    <label>
      "Charged as"
      <select value={edit @method}>
        for choice in Method.all { <option value={choice.name}>{choice.label}</option> }
      </select>
    </label>
    if @method == :percent {
      <label>
        "Percentage"
        <span class="input">
          <input
            name="percent"
            aria-label="Percentage"
            inputmode="decimal"
            required
            value={@start.percent}
          />
          <span>"%"</span>
        </span>
      </label>
    } else {
      <AmountInput name="amount" label="Amount" amount={@start.amount} required/>
    }
    if @method == :per_bracket {
      <label>
        "For each"
        <select value={edit @bracket}>
          for choice in Bracket.all {
            <option value={choice.name}>
              "{short_dollars(Usd.units(choice.cents))} of the price, or part of it"
            </option>
          }
        </select>
      </label>
    }
    if @is_too_high {
      <p class="alert danger" role="alert">"That would come to more than the price."</p>
    }
    <Buttons saved={cost.map(it => Entry.cost(it))}/>
  </form>
}
