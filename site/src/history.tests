import test_tabs { BrowserTab, open_tab, role }
import ./page_helpers { kept }

with test_tabs

test "a typed price is undone and redone as one step" {
  tab = open_tab("/")
  tab.type("Sale price", "550000")
  tab.type("Repair credit", "500")
  tab.click("Undo")
  expect kept(tab) == "$242,471.47"
  tab.click("Undo")
  expect tab.value("Sale price") == "525,000" and tab.is_disabled("Undo")
  tab.click("Redo")
  expect kept(tab) == "$242,471.47"
}

test "Undo brings back a price that was entered earlier in the same field" {
  tab = open_tab("/")
  tab.type("Sale price", "550000")
  tab.click("Copy link")
  tab.type("Sale price", "1")
  tab.click("Undo")
  expect tab.value("Sale price") == "550,000"
}

test "each finished entry in any field is a step of its own" {
  tab = open_tab("/")
  for field in [
    "Address of the home", "Sale price", "Closing day", "Buyer's name", "Buyer's agent",
    "Repair credit", "Closing cost help", "Seller's goal",
  ] {
    start = if field == "Closing day" { "2027-06-1" } else { "1" }
    before = tab.value(field)
    tab.type(field, "{start}1")
    tab.press("enter")
    tab.type(field, "{start}2")
    tab.focus("Print")
    tab.type(field, "{start}3")
    for earlier in ["{start}2", "{start}1", before] {
      tab.click("Undo")
      expect tab.value(field) == earlier
    }
  }
}

test "an entry that was put back isn't a step" {
  tab = open_tab("/")
  tab.type("Repair credit", "500")
  tab.type("Sale price", "450k")
  tab.click("Undo")
  expect kept(tab) == "$218,897.97"
}

test "a removal's toast undoes it, and goes once something else has changed" {
  tab = open_tab("/")
  tab.click("Remove this offer")
  tab.click("Undo that")
  expect tab.count(role(:tab)) == 3
  tab.click("Remove this offer")
  tab.type("Sale price", "1")
  expect not tab.is_visible("Undo that")
}

test "Undo can't erase another tab's work" {
  (first, second) = (open_tab("/"), open_tab("/"))
  first.click("Remove this offer")
  second.type("Repair credit", "500")
  expect first.is_disabled("Undo") and not first.is_visible("Undo that")
}

// A tab that's frozen in the background isn't told of another's changes.
fn change_address_unheard(tab: BrowserTab) {
  saved = tab.stored(:local, "sale") else panic("nothing is saved")
  tab.store(
    :local,
    "sale",
    saved.replace("Example: 48 Juniper Lane", "9 Elm Street"),
    is_heard: false,
  )
}

test "Undo can't erase another tab's work that this one wasn't told of" {
  tab = open_tab("/")
  tab.type("Repair credit", "500")
  change_address_unheard(tab)
  tab.click("Undo")
  expect tab.value("Address of the home") == "9 Elm Street"
}

test "whatever comes next, a change that this tab wasn't told of survives every Undo" {
  tab = open_tab("/")
  tab.type("Repair credit", "500")
  tab.click("Remove this offer")
  next = each("Undo", "Undo that", "Redo", "Add offer", "Use this price for Reyes")
  if next == "Redo" { tab.click("Undo") }
  change_address_unheard(tab)
  tab.click(next)
  while tab.is_enabled("Undo") { tab.click("Undo") }
  tab.reload()
  expect tab.value("Address of the home") == "9 Elm Street"
}
