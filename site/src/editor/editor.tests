import json
import test_tabs { BrowserTab, css, open_tab, role }
import ../page_helpers { kept, link_to, open_with, refusal }
import ../rules/helpers { equity_sale, plain_sale, small_home, small_offer }
import ../rules/sale { Sale }

with test_tabs

const changed = "This line has changed since you opened it. Cancel, and open it again."
const gone = "This line is no longer on the sheet."

test "saving a line as it is changes nothing" {
  tab = open_tab("/")
  for name in [
    "Mortgage", "Listing agent", "Transfer tax", "Title and escrow", "Property tax", "HOA dues",
  ] {
    tab.click("Edit {name}")
    tab.click("Save")
    expect not tab.is_visible(role(:dialog)) and tab.is_disabled("Undo")
  }
}

test "a form with mistakes isn't saved, and one that's abandoned leaves nothing behind" {
  tab = open_tab("/")
  tab.click("Add a tax or fee")
  tab.type("Amount", "12,50")
  tab.click("Save")
  expect tab.is_visible(role(:dialog)) and tab.count(css(".field-error")) == 2
  tab.type("Name", "Survey")
  tab.type("Amount", " ")
  tab.click("Save")
  expect tab.is_visible("Say how much it is.")
  tab.press("escape")
  tab.click("Add a tax or fee")
  expect tab.value("Amount") == ""
  tab.click("Cancel")
  expect kept(tab) == "$218,897.97"
}

test "a line can be removed, and brought back" {
  tab = open_tab("/")
  tab.click("Edit Mortgage")
  tab.click("Remove")
  expect kept(tab) == "$487,816.84"
  tab.click("Undo that")
  expect kept(tab) == "$218,897.97"
}

test "a line that's saved after another tab has replaced it doesn't overwrite the new one" {
  (first, second) = (open_tab("/"), open_tab("/"))
  first.click("Edit Mortgage")
  second.click("Edit Mortgage")
  second.click("Remove")
  second.click("Add a loan")
  second.type("Name", "Solar loan")
  second.type("Payoff figure", "9000")
  second.click("Save")
  first.click("Save")
  expect first.is_visible(gone)
  first.click("Cancel")
  expect first.is_visible("Edit Solar loan") and not first.is_visible("Edit Mortgage")
}

test "a double click on Save adds a line once" {
  tab = open_tab("/")
  tab.click("Add a tax or fee")
  tab.type("Name", "Survey")
  tab.type("Amount", "400")
  tab.double_click("Save")
  expect kept(tab) == "$218,497.97"
}

test "a form that was left open doesn't put an old payoff back" {
  (first, second) = (open_tab("/"), open_tab("/"))
  first.click("Edit Mortgage")
  second.click("Edit Mortgage")
  second.type("Payoff figure", "300000")
  second.click("Save")
  first.type("Name", "First mortgage")
  first.click("Save")
  expect kept(second) == "$187,348.09" and first.value("Name") == "First mortgage"
  expect first.is_visible(changed)
  first.click("Cancel")
  first.click("Edit Mortgage")
  first.type("Name", "First mortgage")
  first.click("Save")
  expect kept(second) == "$187,348.09" and second.is_visible("Edit First mortgage")
}

fn open_mortgage() -> BrowserTab {
  tab = open_with(plain_sale())
  tab.click("Edit Mortgage")
  tab.type("Payoff figure", "290,000")
  tab
}

test "a form that was left open doesn't remove another sheet's loan" {
  first = open_mortgage()
  second = open_tab(link_to(equity_sale()))
  second.click("Open it")
  expect refusal(first, "Remove") == [changed]
  expect kept(first) == "$408,750.00" and kept(second) == "$408,750.00"
}

test "a form that was left open doesn't remove a loan whose payoff has changed" {
  (first, second) = (open_mortgage(), open_tab("/"))
  second.click("Edit Mortgage")
  second.type("Payoff figure", "250,000")
  second.click("Save")
  expect refusal(first, "Remove") == [changed] and kept(first) == "$248,750.00"
}

test "a form that was left open doesn't put its loan on a blank sheet" {
  (first, second) = (open_mortgage(), open_tab("/"))
  for button in ["New", "Blank sheet", "Open it"] { second.click(button) }
  second.type("Sale price", "400,000")
  expect refusal(first, each("Save", "Remove")) == [gone]
  expect first.value("Payoff figure") == "290,000" and kept(first) == "$400,000.00"
}

test "a form doesn't bring back a loan that another tab has removed" {
  (first, second) = (open_mortgage(), open_tab("/"))
  second.click("Edit Mortgage")
  second.click("Remove")
  expect refusal(first, each("Save", "Remove")) == [gone] and kept(first) == "$498,750.00"
}

test "a mistake in a form is named until anything in it is changed" {
  tab = open_with(plain_sale())
  tab.click("Edit Listing agent")
  tab.type("Minimum", "9,000")
  tab.type("Maximum", "8,000")
  expect refusal(tab, "Save") == ["The minimum can't be more than the maximum."]
  tab.type("Name", "Broker")
  expect tab.count(css(".editor .alert")) == 0
  tab.click("Cancel")

  tab.click("Add a bill")
  tab.type("Name", "Water")
  tab.type("Amount of one bill", "200")
  tab.type("First day it covers", "2027-07-02")
  tab.type("Last day it covers", "2027-07-01")
  expect refusal(tab, "Save") == ["The last day can't come before the first."]
  tab.type("Name", "Sewer")
  expect tab.count(css(".editor .alert")) == 0
}

test "the sheet's refusal stays while its form is changed, and goes with that form" {
  (first, second) = (open_mortgage(), open_tab("/"))
  second.click("Edit Mortgage")
  second.click("Remove")
  expect refusal(first, "Save") == [gone]
  first.type("Name", "First mortgage")
  expect first.texts(css(".editor .alert")) == [gone]
  first.click("Cancel")
  first.click("Edit Listing agent")
  expect first.is_visible(role(:dialog)) and first.count(css(".editor .alert")) == 0
}

test "a form can show both a mistake and a refusal, and the next form shows neither" {
  (first, second) = (open_with(plain_sale()), open_tab("/"))
  first.click("Edit Listing agent")
  first.type("Minimum", "9,000")
  first.type("Maximum", "8,000")
  first.click("Save")
  second.click("Edit Listing agent")
  second.click("Remove")
  expect refusal(first, "Remove") == [gone, "The minimum can't be more than the maximum."]
  first.click("Cancel")
  first.click("Add a commission")
  expect first.is_visible(role(:dialog)) and first.count(css(".editor .alert")) == 0
}

test "a form is refused once its own tab has opened a sheet without its loan" {
  var other = plain_sale()
  other.home.loans.clear()
  tab = open_mortgage()
  tab.visit(link_to(other))
  tab.click("Open it")
  expect refusal(tab, each("Save", "Remove")) == [gone] and kept(tab) == "$498,750.00"

  // The refusal has left Undo alone.
  tab.click("Cancel")
  tab.click("Undo that")
  expect kept(tab) == "$198,750.00" and tab.is_disabled("Undo")
}

test "a change elsewhere on the sheet doesn't stop a form" {
  (first, second) = (open_mortgage(), open_tab("/"))
  second.type("Sale price", "530,000")
  first.click("Save")
  expect not first.is_visible(role(:dialog)) and kept(first) == "$213,500.00"
}

type Meanwhile = line_changes | line_goes | others_change

test "any line's form acts just when that line is as it was, even in a tab that wasn't told" {
  set_time_limit(3m)
  (name, meanwhile) = (each("Mortgage", "Agent", "Dues"), each(Meanwhile.all))
  (button, is_heard) = (each("Save", "Remove"), each(true, false))
  var sale = Sale { home: small_home(), offers: [small_offer()] }
  tab = open_with(sale)
  tab.click("Edit {name}")
  tab.type("Name", "Typed")

  is_touched = meanwhile != :others_change
  if (name == "Mortgage") == is_touched { sale.home.loans[0].daily_interest += 0.01 }
  if (name == "Agent") == is_touched { sale.home.costs[1].maximum = 50_000 }
  if (name == "Dues") == is_touched { sale.home.bills[1].payment = :unpaid }
  if meanwhile == :line_goes {
    sale.home.loans.retain(loan => loan.name != name)
    sale.home.costs.retain(cost => cost.name != name)
    sale.home.bills.retain(bill => bill.name != name)
  }

  tab.store(:local, "sale", json.encode(sale), is_heard: is_heard)
  if is_touched {
    expect refusal(tab, button) == [if meanwhile == :line_goes { gone } else { changed }]
    expect tab.value("Name") == "Typed" and tab.stored(:local, "sale") == json.encode(sale)
    tab.click("Cancel")
    expect tab.is_disabled("Undo") and not tab.is_visible("Undo that")
  } else {
    tab.click(button)
    expect not tab.is_visible(role(:dialog)) and not tab.is_visible("Edit {name}")
    expect tab.is_visible("Edit Typed") == (button == "Save")
    tab.click("Undo")
    expect tab.stored(:local, "sale") == json.encode(sale)
  }
}

test "a form for a new line adds it to whichever sheet is showing" {
  first = open_with(plain_sale())
  first.click("Add a tax or fee")
  first.type("Name", "Survey")
  first.type("Amount", "400")
  open_tab(link_to(equity_sale())).click("Open it")
  first.click("Save")
  expect kept(first) == "$408,350.00"
}
