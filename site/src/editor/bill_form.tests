import test_tabs { css, open_tab }
import ../page_helpers { kept, open_with, sheet_row }
import ../rules/helpers { plain_sale }

with test_tabs

test "a bill that comes once credits the buyer until it's marked as paid" {
  tab = open_tab("/")
  tab.click("Add a bill")
  tab.type("Name", "Water")
  tab.type("Amount of one bill", "200")
  tab.type("First day it covers", "2027-04-01")
  tab.type("Last day it covers", "2027-03-31")
  tab.click("Save")
  expect tab.is_visible("The last day can't come before the first.")
  tab.type("Last day it covers", "2027-04-20")
  tab.click("Save")
  expect sheet_row(tab, "Water")
    == ["−$150.00 seller owes 15 days", "−$200.00 seller owes 20 days", "−$10.00 seller owes 1 day"]
  tab.click("Edit Water")
  tab.click("The seller has paid this bill")
  tab.click("Save")
  expect sheet_row(tab, "Water")
    == ["+$50.00 buyer owes 5 days", "—", "+$190.00 buyer owes 19 days"]
}

test "last year's tax is carried to the closing only if it comes every year" {
  tab = open_with(plain_sale())
  tab.click("Add a bill")
  tab.type("Name", "Property tax")
  tab.type("Amount of one bill", "3,650")
  tab.type("First day it covers", "2026-01-01")
  tab.type("Last day it covers", "2026-12-31")
  tab.click("Save")
  expect sheet_row(tab, "Property tax")[0] == "−$3,650.00 seller owes 365 days"
  expect kept(tab) == "$195,100.00" and tab.count(css(".warning")) == 0

  tab.click("Edit Property tax")
  tab.type("It comes", "Every year")
  tab.click("Save")
  expect sheet_row(tab, "Property tax")[0] == "−$5,600.00 seller owes 560 days"
  expect kept(tab) == "$193,150.00"
}

test "a seller who keeps paying the dues is still owed at a late closing" {
  tab = open_tab("/")
  tab.click("Edit HOA dues")
  tab.click("They'll also pay each new one until closing")
  tab.click("Save")
  expect sheet_row(tab, "HOA dues")[1] == "+$434.35 buyer owes 74 days"
  tab.click("Edit HOA dues")
  expect tab.is_checked("They'll also pay each new one until closing")
  tab.click("The seller has paid this bill")
  tab.click("Save")
  expect sheet_row(tab, "HOA dues")[1] == "−$645.65 seller owes 107 days"
}

test "the form says where to start a bill, just while it's set to repeat" {
  hint = "Earlier bills aren't counted. Start no later than the closing, and no later than the oldest unpaid bill."
  by_first_day = css("[name=first_day] + small")
  tab = open_tab("/")
  tab.click("Add a bill")
  tab.type("First day it covers", "2027-04-01")
  expect not tab.is_visible(hint)
  tab.type("It comes", "Every month")
  expect tab.texts(by_first_day) == [hint] and tab.value("First day it covers") == "2027-04-01"
  tab.type("It comes", "Once")
  expect not tab.is_visible(hint)
  tab.click("Cancel")
  tab.click("Edit Property tax")
  expect tab.texts(by_first_day) == [hint]
}

test "a bill from the wrong century isn't saved" {
  tab = open_tab("/")
  tab.click("Edit Property tax")
  tab.type("First day it covers", "0027-01-01")
  tab.click("Save")
  expect tab.is_visible("Enter the year in full.")
  tab.type("First day it covers", "1927-01-01")
  tab.click("Save")
  expect tab.is_visible("Use a date from 2000 to 2099.")
  tab.click("Cancel")
  expect tab.is_disabled("Undo")
}

test "each cycle that can be chosen divides the bill over that many days" {
  tab = open_tab("/")
  for (cycle, figure) in [
    ("Every month", "−$810.00 seller owes 46 days"),
    ("Every quarter", "+$91.01 buyer owes 15 days"),
    ("Every six months", "+$319.23 buyer owes 107 days"),
    ("Every year", "+$430.52 buyer owes 291 days"),
  ] {
    tab.click("Edit HOA dues")
    tab.type("It comes", cycle)
    tab.click("Save")
    expect sheet_row(tab, "HOA dues")[0] == figure
  }
}

test "a bill can be removed, and the notice names it" {
  tab = open_tab("/")
  tab.click("Edit HOA dues")
  tab.click("Remove")
  expect tab.is_visible("Removed HOA dues.") and kept(tab) == "$218,806.96"
}
