import test_tabs { BrowserTab, open_tab, role }
import ./page_helpers { link_to_json }

with test_tabs

test "a blank sheet has nothing on it, and the old one can be brought back" {
  tab = open_tab("/")
  tab.type("Address of the home", "9 Elm Street")
  tab.click("New")
  tab.click("Blank sheet")
  tab.click("Open it")
  expect tab.texts(role(:tab)) == ["Offer 1 $0.00"] and tab.value("Address of the home") == ""
  tab.click("Undo")
  expect tab.value("Address of the home") == "9 Elm Street"
  tab.click("New")
  tab.click("Example sale")
  tab.click("Open it")
  expect tab.value("Address of the home") == "Example: 48 Juniper Lane"
}

test "a look at the example doesn't erase the saved sheet" {
  tab = open_tab("/")
  tab.type("Address of the home", "9 Elm Street")
  tab.click("New")
  tab.click("Example sale")
  tab.reload()
  expect tab.value("Address of the home") == "9 Elm Street"
}

type Replacer = blank | example | link

fn start_replacing(tab: BrowserTab, replacer: Replacer) {
  if replacer == :link {
    shared = `{"offers":[{"id":1,"price":1,"closing_day":"2027-03-22"}]}`
    tab.visit(link_to_json(shared))
  } else {
    tab.click("New")
    tab.click(if replacer == :blank { "Blank sheet" } else { "Example sale" })
  }
}

test "nothing replaces a saved sheet until the person agrees" {
  replacer = each(Replacer.all)
  tab = open_tab("/")
  tab.type("Address of the home", "9 Elm Street")
  saved = tab.stored(:local, "sale")
  start_replacing(tab, replacer)
  expect tab.stored(:local, "sale") == saved
  if each(true, false) { tab.click("Keep mine") } else { tab.press("escape") }
  expect tab.stored(:local, "sale") == saved
  start_replacing(tab, replacer)
  tab.click("Open it")
  expect tab.stored(:local, "sale") != saved
  tab.click("Undo that")
  expect tab.stored(:local, "sale") == saved
}

test "with nothing saved, another sheet opens at once" {
  tab = open_tab("/")
  start_replacing(tab, each(:blank, :link))
  expect tab.count(role(:tab)) == 1
}
