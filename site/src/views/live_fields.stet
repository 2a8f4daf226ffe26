// Fields that move the sheet at each key.
import time
import widgets/toasts
import ../figures { TypedAmount, TypedPercent }
import ../rules/days { Day, first_year, last_year }
import ../rules/money { Amount, Percent }

pub view AmountField(label: Str, amount: Amount, on.enter: Amount) {
  <LiveField
    label={label}
    saved={TypedAmount { amount }}
    read={read_amount}
    prefix="$"
    wanted="an amount such as 1,250.50, up to a billion"
    inputmode="decimal"
    placeholder="0"
    on.enter={on.enter(value.amount)}
  />
}

pub view PercentField(label: Str, percent: Percent, on.enter: Percent) {
  <LiveField
    label={label}
    saved={TypedPercent { percent }}
    read={read_percent}
    suffix="%"
    wanted="a percentage from 0 to 100"
    inputmode="decimal"
    placeholder="0"
    on.enter={on.enter(value.percent)}
  />
}

pub view DayField(label: Str, day: Day, on.enter: Day) {
  <LiveField
    label={label}
    saved={day}
    read={read_day}
    type="date"
    wanted="a date from {first_year} to {last_year}"
    on.enter={on.enter(value)}
  />
}

fn read_amount(text: Str) -> TypedAmount? {
  TypedAmount.read(if text.is_blank() { "0" } else { text })
}

fn read_percent(text: Str) -> TypedPercent? {
  TypedPercent.read(if text.is_blank() { "0" } else { text })
}

fn read_day(text: Str) -> time.Date? { Day.of(try time.Date.parse(text)) }

// If a field held a real "0", then typing 500 in front of it would enter 5000.
fn blank_if_zero(text: Str) -> Text {
  if text == "0" { "" } else { text }
}

// An entry that's under way. `before` is the value when it began, and `latest` the last one sent.
data Typing<T> { text: Text, before: T, latest: T }

view LiveField<T: Shown + Equal + Owned + Copy>(
  label: Str,
  saved: T,
  read: fn(Str) -> T?,
  wanted: Str,
  prefix: Str = "",
  suffix: Str = "",
  on.enter: T,
  ...input,
) {
  var last_typing: Typing<T>? = none

  // If something else changes the value, such as the slider, then what was typed is out of date.
  live typing = if @last_typing?.latest == saved { @last_typing } else { none }
  live text = @typing?.text else blank_if_zero("{saved}")

  fn enter(typed: Str) {
    before = @typing?.before else saved

    // On its way to "450k", an entry passes through 450, and that mustn't be left on the sheet.
    latest = read(typed) else before
    @last_typing = Typing { text: typed, before, latest }
    on.enter(latest)
  }

  fn finish() {
    if read(@text) is none {
      // A message under the field would push away whatever the person is about to click.
      toasts.show("{label} has to be {wanted}, so it was put back.", kind: :warning, duration: 8s)
    }

    @last_typing = none
  }

  <label>
    {label}
    <span class="input">
      if not prefix.is_empty() { <span>{prefix}</span> }
      <input
        aria-label={label}
        autocomplete="off"
        value={@text}
        aria-invalid={read(@text) is none}
        on.input={enter(value)}
        on.blur={finish()}
        on.keydown.enter={finish()}
        ...
      />
      if not suffix.is_empty() { <span>{suffix}</span> }
    </span>
  </label>
}
