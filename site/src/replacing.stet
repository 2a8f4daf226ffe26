// Replaces the whole sheet with another, once the person has agreed.
import ./desk
import ./example { example_sale }
import ./rules/sale { Sale }
import ./today { today }

// `name` is what to call it in a sentence, such as "the example".
pub data Replacement { sale: Sale, name: Text }

// Another sheet, while the person is asked whether it should replace their own.
pub var proposed: Replacement? = none

pub fn start_blank() {
  in_a_month = today().plus_months(1) else panic("today is far from the year 9999")
  open(Sale.blank(in_a_month), "a blank sheet")
}

pub fn open_example() { open(example_sale(today()), "the example") }

// Undo doesn't outlast the page, so this asks first if there's a saved sheet to lose.
pub fn open(other: Sale, name: Str) {
  if other == desk.latest() { return }
  @proposed = Replacement { sale: other, name }
  if not desk.has_saved_sale { accept() }
}

pub fn accept() {
  other = @proposed.take() else return
  desk.replace_sale(other.sale, other.name)
}

pub fn decline() { @proposed = none }
