import ../figures { TypedAmount, TypedPercent, short_dollars }
import ../rules/costs { Basis, Bracket, Cost, Kind }
import ../rules/money { Amount, Usd }
import ../rules/sale { Entry }
import ./editor
import ./form_parts { AmountInput, Buttons, Name, NameInput }

table Method  | label: Str {
  percent     | "A percentage of the price"
  flat        | "A fixed amount"
  per_bracket | "So much for each $100, $500 or $1,000"
}

// What the fields hold when the form opens.
data Start {
  method: Method,
  percent: Text = "",
  amount: Amount? = none,
  bracket: Bracket = :five_hundred,
}

fn start_for(kind: Kind, basis: Basis?) -> Start {
  match basis {
    none => Start { method: if kind == :commission { :percent } else { :flat } }
    some(:percent(percent)) => Start { method: :percent, percent: "{TypedPercent { percent }}" }
    some(:flat(amount)) => Start { method: :flat, amount }
    some(:per_bracket(amount, bracket)) => Start { method: :per_bracket, amount, bracket }
  }
}

pub view CostForm(kind: Kind, cost: Cost?) {
  var start = start_for(kind, cost?.basis)
  var method = @start.method
  var bracket = @start.bracket
  var problem: Text? = none

  // The form has a field for just one of `percent` and `amount`.
  fn basis_from(percent: TypedPercent?, amount: TypedAmount?) -> Basis? {
    match @method {
      :percent => :percent(try percent?.percent)
      :flat => :flat(try amount?.amount)
      :per_bracket => :per_bracket(try amount?.amount, @bracket)
    }
  }

  fn save(name: Name, percent: TypedPercent?, amount: TypedAmount?) {
    match basis_from(percent, amount) {
      none => @problem = "Say how much it is."
      some(basis) if not costs.is_possible(basis) =>
        @problem = "That would come to more than the price."
      some(basis) => editor.save(:cost(Cost {
        id: cost?.id else editor.new_id(),
        name: name.trim(),
        kind,
        basis,
      }))
    }
  }

  <form on.submit={save(form)} on.input={@problem = none}>
    <NameInput
      name={cost?.name}
      example={if kind == :commission { "Listing agent" } else { "Transfer tax" }}
    />
    <label>
      "Charged as"
      <select value={edit @method}>
        for choice in Method.all { <option value={choice.name}>{choice.label}</option> }
      </select>
    </label>
    if @method == :percent {
      <label>
        "Percentage"
        <span class="input">
          <input
            name="percent"
            aria-label="Percentage"
            inputmode="decimal"
            required
            value={@start.percent}
          />
          <span>"%"</span>
        </span>
      </label>
    } else {
      <AmountInput name="amount" label="Amount" amount={@start.amount} required/>
    }
    if @method == :per_bracket {
      <label>
        "For each"
        <select value={edit @bracket}>
          for choice in Bracket.all {
            <option value={choice.name}>
              "{short_dollars(Usd.units(choice.cents))} of the price, or part of it"
            </option>
          }
        </select>
      </label>
    }
    if @problem is some(problem) {
      <p class="alert danger" role="alert">{problem}</p>
    }
    <Buttons saved={cost.map(it => Entry.cost(it))}/>
  </form>
}
