// What the editor's forms have in common.
import ../figures { TypedAmount, TypedPercent }
import ../rules/days { Day, first_year, last_year }
import ../rules/money { Amount, Percent }
import ./editor

pub type Name = Text where not it.is_blank(), "Give it a name."

pub view NameInput(name: Str?, example: Str) {
  <label>
    "Name"
    <input
      name="name"
      value={name else ""}
      placeholder="Such as {example}"
      maxlength="60"
      autocomplete="off"
      autofocus
    />
  </label>
}

pub view AmountInput(label: Str, amount: Amount?, hint: Str = "", ...input) {
  <label>
    {label}
    <span class="input">
      <span>"$"</span>
      <input
        aria-label={label}
        inputmode="decimal"
        autocomplete="off"
        value={amount.map(it => "{TypedAmount { amount: it }}") else ""}
        ...
      />
    </span>
    if not hint.is_empty() { <small>{hint}</small> }
  </label>
}

pub view PercentInput(label: Str, percent: Percent?, ...input) {
  <label>
    {label}
    <span class="input">
      <input
        aria-label={label}
        inputmode="decimal"
        autocomplete="off"
        required
        value={percent.map(it => "{TypedPercent { percent: it }}") else ""}
        ...
      />
      <span>"%"</span>
    </span>
  </label>
}

pub view DayInput(label: Str, day: Day?, hint: Str = "", ...input) {
  <label>
    {label}
    <input
      type="date"
      aria-label={label}
      required
      min="{first_year}-01-01"
      max="{last_year}-12-31"
      value={day.map(it => "{it}") else ""}
      ...
    />
    if not hint.is_empty() { <small>{hint}</small> }
  </label>
}

// A line that's being added can't be removed.
pub view Buttons() {
  <footer>
    if editor.seen is not none {
      <button type="button" class="ghost danger" on.click={editor.remove()}>"Remove"</button>
    }
    <button type="button" class="end" on.click={editor.close()}>"Cancel"</button>
    <button class="primary">"Save"</button>
  </footer>
}
