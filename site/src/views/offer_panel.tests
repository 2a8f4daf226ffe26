import test_tabs { css, open_tab, role }
import ../page_helpers { kept, sheet_row, total_cells }

with test_tabs

test "a new price moves that offer's lines, and no other's" {
  tab = open_tab("/")
  tab.type("Sale price", "$550,000")
  expect sheet_row(tab, "Listing agent") == ["−$15,125.00", "−$14,712.50", "−$14,272.50"]
  expect tab.texts(role(:tab))
    == ["Okafor $242,471.47", "Lindqvist $214,306.05", "Reyes $220,120.13"]
  tab.reload()
  expect kept(tab) == "$242,471.47"
}

test "a later closing turns the prepaid dues around" {
  tab = open_tab("/")
  tab.type("Closing day", "2027-05-10")
  expect sheet_row(tab, "HOA dues")[0] == "−$52.83 seller owes 9 days"
  expect kept(tab) == "$217,554.38"
}

test "each term goes to its own line, and a blank one is zero" {
  tab = open_tab("/")
  tab.click("Lindqvist $214,306.05")
  tab.type("Buyer's agent", "1")
  tab.type("Repair credit", "")
  tab.type("Closing cost help", "250.5")
  expect sheet_row(tab, "Buyer's agent")[1] == "−$5,350.00 1%"
  expect sheet_row(tab, "Repair credit") == ["−$3,500.00", "—", "—"]
  expect sheet_row(tab, "Closing cost help") == ["—", "−$250.50", "—"]
}

test "there are from one to three offers, and a new one starts from the chosen one's terms" {
  tab = open_tab("/")
  expect not tab.is_visible("Add offer")
  tab.click("Remove this offer")
  tab.click("Remove this offer")
  expect not tab.is_visible("Remove this offer")
  tab.click("Add offer")
  expect tab.is_focused("Buyer's name")
  tab.type("Buyer's name", "Chen")
  tab.click("Add offer")
  expect tab.texts(css(".sheet th")) == ["Item", "Reyes", "Chen", "Offer 2"]
  expect total_cells(tab) == ["$220,120.13", "$220,120.13", "$220,120.13"]
}

test "a double click removes just one offer" {
  tab = open_tab("/")

  // In the same month as the next offer, so that its button comes up in the same place.
  tab.type("Closing day", "2027-05-10")
  tab.double_click("Remove this offer")
  expect tab.count(role(:tab)) == 2
}
