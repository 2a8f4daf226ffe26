import clock { FakeClock }
import test_tabs { BrowserTab, open_tab, role }
import ./page_helpers { kept, link_to_json }

with test_tabs

test "a typed price is undone and redone as one step" {
  tab = open_tab("/")
  tab.type("Sale price", "550000")
  tab.type("Repair credit", "500")
  tab.click("Undo")
  expect kept(tab) == "$242,471.47"
  tab.click("Undo")
  expect tab.value("Sale price") == "525,000" and tab.is_disabled("Undo")
  tab.click("Redo")
  expect kept(tab) == "$242,471.47"
}

test "Undo brings back a price that was entered earlier in the same field" {
  tab = open_tab("/")
  tab.type("Sale price", "550000")
  tab.click("Copy link")
  tab.type("Sale price", "1")
  tab.click("Undo")
  expect tab.value("Sale price") == "550,000"
}

test "each finished entry in any field is a step of its own" {
  tab = open_tab("/")
  for field in [
    "Address of the home", "Sale price", "Closing day", "Buyer's name", "Buyer's agent",
    "Repair credit", "Closing cost help", "Seller's goal",
  ] {
    start = if field == "Closing day" { "2027-06-1" } else { "1" }
    before = tab.value(field)
    tab.type(field, "{start}1")
    tab.press("enter")
    tab.type(field, "{start}2")
    tab.focus("Print")
    tab.type(field, "{start}3")
    for earlier in ["{start}2", "{start}1", before] {
      tab.click("Undo")
      expect tab.value(field) == earlier
    }
  }
}

test "an entry that was put back isn't a step" {
  tab = open_tab("/")
  tab.type("Repair credit", "500")
  tab.type("Sale price", "450k")
  tab.click("Undo")
  expect kept(tab) == "$218,897.97"
}

test "a removal's toast undoes it, and goes once something else has changed" {
  tab = open_tab("/")
  tab.click("Remove this offer")
  tab.click("Undo that")
  expect tab.count(role(:tab)) == 3
  tab.click("Remove this offer")
  tab.type("Sale price", "1")
  expect not tab.is_visible("Undo that")
}

test "a blank sheet has nothing on it, and the old one can be brought back" {
  tab = open_tab("/")
  tab.type("Address of the home", "9 Elm Street")
  tab.click("New")
  tab.click("Blank sheet")
  tab.click("Open it")
  expect tab.texts(role(:tab)) == ["Offer 1 $0.00"] and tab.value("Address of the home") == ""
  tab.click("Undo")
  expect tab.value("Address of the home") == "9 Elm Street"
  tab.click("New")
  tab.click("Example sale")
  tab.click("Open it")
  expect tab.value("Address of the home") == "Example: 48 Juniper Lane"
}

test "a look at the example doesn't erase the saved sheet" {
  tab = open_tab("/")
  tab.type("Address of the home", "9 Elm Street")
  tab.click("New")
  tab.click("Example sale")
  tab.reload()
  expect tab.value("Address of the home") == "9 Elm Street"
}

type Replacer = blank | example | link

fn start_replacing(tab: BrowserTab, replacer: Replacer) {
  if replacer == :link {
    shared = `{"offers":[{"id":1,"price":1,"closing_day":"2027-03-22"}]}`
    tab.visit(link_to_json(shared))
  } else {
    tab.click("New")
    tab.click(if replacer == :blank { "Blank sheet" } else { "Example sale" })
  }
}

test "nothing replaces a saved sheet until the person agrees" {
  replacer = each(Replacer.all)
  tab = open_tab("/")
  tab.type("Address of the home", "9 Elm Street")
  saved = tab.stored(:local, "sale")
  start_replacing(tab, replacer)
  expect tab.stored(:local, "sale") == saved
  if each(true, false) { tab.click("Keep mine") } else { tab.press("escape") }
  expect tab.stored(:local, "sale") == saved
  start_replacing(tab, replacer)
  tab.click("Open it")
  expect tab.stored(:local, "sale") != saved
  tab.click("Undo that")
  expect tab.stored(:local, "sale") == saved
}

test "with nothing saved, another sheet opens at once" {
  tab = open_tab("/")
  start_replacing(tab, each(:blank, :link))
  expect tab.count(role(:tab)) == 1
}

test "Undo can't erase another tab's work" {
  (first, second) = (open_tab("/"), open_tab("/"))
  first.click("Remove this offer")
  second.type("Repair credit", "500")
  expect first.is_disabled("Undo") and not first.is_visible("Undo that")
}

// A tab that's frozen in the background isn't told of another's changes.
fn change_address_unheard(tab: BrowserTab) {
  saved = tab.stored(:local, "sale") else panic("nothing is saved")
  tab.store(
    :local,
    "sale",
    saved.replace("Example: 48 Juniper Lane", "9 Elm Street"),
    is_heard: false,
  )
}

test "Undo can't erase another tab's work that this one wasn't told of" {
  tab = open_tab("/")
  tab.type("Repair credit", "500")
  change_address_unheard(tab)
  tab.click("Undo")
  expect tab.value("Address of the home") == "9 Elm Street"
}

test "whatever comes next, a change that this tab wasn't told of survives every Undo" {
  tab = open_tab("/")
  tab.type("Repair credit", "500")
  tab.click("Remove this offer")
  next = each("Undo", "Undo that", "Redo", "Add offer", "Use this price for Reyes")
  if next == "Redo" { tab.click("Undo") }
  change_address_unheard(tab)
  tab.click(next)
  while tab.is_enabled("Undo") { tab.click("Undo") }
  tab.reload()
  expect tab.value("Address of the home") == "9 Elm Street"
}

test "with no room to save, changes are still shown and undone" {
  tab = open_tab("/")
  tab.type("Repair credit", "500")
  tab.set_storage_full(true)
  tab.type("Address of the home", "A longer address than the example has")
  tab.type("Sale price", "5500000")
  expect tab.value("Address of the home") == "A longer address than the example has"
  tab.click("Undo")
  expect tab.value("Address of the home") == "A longer address than the example has"
  expect kept(tab) == "$221,897.97"
}

test "the page opens on a device whose clock has been reset to 1970"
    with Clock = FakeClock { ms: 0 } {
  expect open_tab("/").count(role(:tab)) == 3
}

test "each use of today's date works in the months around the first and the last year" {
  new_year =
    time.parse(each("2000-01-01T12:00:00Z", "2100-01-01T12:00:00Z")) else panic("that's a time")
  with Clock = FakeClock { ms: (new_year + 24h * each(-62, -61, -1, 0, 30, 31)).ms() } {
    tab = open_tab("/")
    expect tab.count(role(:tab)) == 3
    start_replacing(tab, :blank)
    tab.click("Add a loan")
    tab.type("Name", "X")
    tab.type("Payoff figure", "5")
    tab.click("Save")
    expect kept(tab) == "−$5.00 the seller has to bring this"
  }
}
