// Writes and reads dollars and percentages, as they're written in the United States.
import ./rules/money { Amount, Percent, Rate, Usd }

// Writes "$1,234.50" or "−$1,234.50".
pub fn dollars(amount: Usd) -> Text { "{minus(amount)}${amount.abs().text().with_commas()}" }

// Leaves the cents off if there are none.
pub fn short_dollars(amount: Usd) -> Text { "{minus(amount)}${digits(amount.abs())}" }

// Puts a plus sign before a gain.
pub fn signed_dollars(amount: Usd) -> Text {
  if amount > 0 { "+{dollars(amount)}" } else { dollars(amount) }
}

fn minus(amount: Usd) -> Str {
  if amount < 0 { "−" } else { "" }
}

fn digits(amount: Usd) -> Text { amount.text().with_commas().replace(".00", "") }

// An amount as it's typed in a field.
pub data TypedAmount { amount: Amount }

pub TypedAmount is Shown {
  fn text(self) -> Text { digits(@amount) }
}

pub TypedAmount is FromText {
  misfit = "must be dollars and cents, such as 1,250.50, up to a billion"

  fn read(text: Str) -> TypedAmount? {
    typed = text.trim()
    number = (typed.strip_prefix("$") else typed).trim()
    if not is_plain_number(number.replace(",", "")) or not has_sound_marks(number) { return none }
    TypedAmount { amount: try Amount.of(try Usd.read(number.replace(",", ""))) }
  }
}

// A percentage as it's typed in a field.
pub data TypedPercent { percent: Percent }

pub TypedPercent is Shown {
  fn text(self) -> Text { @percent.text().without_trailing_zeros() }
}

pub TypedPercent is FromText {
  misfit = "must be a percentage from 0 to 100, such as 2.5"

  fn read(text: Str) -> TypedPercent? {
    typed = text.trim()
    number = (typed.strip_suffix("%") else typed).trim()
    if not is_plain_number(number) { return none }
    TypedPercent { percent: try Percent.of(try Rate.read(number)) }
  }
}

pub fn percentage(percent: Percent) -> Text { "{TypedPercent { percent }}%" }

fn is_plain_number(text: Str) -> Bool { text.bytes.all(byte => byte is '0'..='9' | '.') }

// By "12,50" someone may mean 12.50, by "12.500" 12,500, and by "4100,000" 410,000. So an amount
// has a comma between each of its thousands or none at all, and a point only before cents.
fn has_sound_marks(number: Str) -> Bool {
  (whole, fraction) = number.cut('.')
  if fraction is some(cents) and (cents.size > 2 or cents.has(',')) { return false }
  if not whole.has(',') { return true }
  groups = whole.split(',').list()
  whole[0] is '1'..='9' and groups[0].size <= 3 and groups[1..].all(group => group.size == 3)
}
