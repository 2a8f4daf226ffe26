expect dollars(1234.5) == "$1,234.50"
expect dollars(-0.05) == "−$0.05"
expect short_dollars(525_000) == "$525,000"
expect short_dollars(-1000.1) == "−$1,000.10"
expect signed_dollars(3) == "+$3.00"
expect signed_dollars(0) == "$0.00"
expect percentage(2.5) == "2.5%"
expect percentage(100) == "100%"
expect percentage(0) == "0%"

expect TypedAmount.read(each("1250.5", " $1,250.50 ", "$ 1250.50"))?.amount == 1250.50

expect TypedAmount.read(
  each("", ".", "12,50", "1.2,5", "-5", "1e3", "0.001", "450k", "1000000000.01")
) is none

expect TypedAmount.read(each("268.450", "0,125")) is none

expect TypedPercent.read(each("2.5", "2.50 %"))?.percent == 2.5
expect TypedPercent.read(each("", "2,5", "-1", "100.1")) is none

test "what a field shows reads back the same" (amount: TypedAmount, percent: TypedPercent) {
  expect TypedAmount.read("{amount}") == amount
  expect TypedPercent.read("{percent}") == percent
}

type Digits = Int where 0 <= it <= 999

test "three digits are read only after a comma that has thousands before it" (
  thousands: Digits,
  rest: Digits,
) {
  expect TypedAmount.read("{thousands}.{rest.zero_pad(3)}") is none
  cents = TypedAmount.read("{thousands},{rest.zero_pad(3)}")?.amount.units
  expect cents == if thousands > 0 { some(100 * (1000 * thousands + rest)) } else { none }
}

type WholeDollars = Int where 0 <= it <= 999_999_999

// Bit n of `marks` puts a comma before the last n digits.
test "an amount with commas is read just when they're where the page would write them" (
  whole: WholeDollars,
  marks: u16,
  has_cents: Bool,
) {
  (plain, cents) = ("{whole}", if has_cents { ".50" } else { "" })

  // Few drawn marks are nearly right, so also try the right ones with each slip.
  for bits in [Int(marks)] + List.filled_by(10, slip => 0b1_001_000 ^ (1 << slip)) {
    var typed = ""
    for i, digit in plain.bytes {
      if i > 0 and (bits >> (plain.size - i)) & 1 == 1 { typed.add(",") }
      typed.push(digit)
    }

    if bits & 1 == 1 { typed.add(",") }
    is_sound = typed == plain or typed == whole.with_commas()
    amount = TypedAmount.read(typed + cents)?.amount
    expect amount == if is_sound { Usd.read(plain + cents) } else { none }
  }
}
