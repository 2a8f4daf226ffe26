import json
import test_tabs { open_tab, role }
import ./page_helpers { kept, open_with }
import ./rules/helpers { plain_sale }
import ./rules/sale { Sale }

with test_tabs

test "two tabs keep each other's changes" {
  (first, second) = (open_tab("/"), open_tab("/"))
  first.type("Sale price", "550000")
  second.type("Repair credit", "500")
  expect kept(first) == "$245,471.47" and kept(second) == "$245,471.47"
  second.click("Remove this offer")
  expect first.value("Sale price") == "535,000"
}

test "if another tab has added the third offer unheard, Add offer goes to that one" {
  sale = plain_sale()
  tab = open_with(Sale { ..sale, offers: sale.offers[..2] })
  tab.store(:local, "sale", json.encode(sale), is_heard: false)
  tab.click("Add offer")
  expect tab.count(role(:tab)) == 3 and tab.value("Buyer's name") == "Clark"
}

test "with no room to save, changes are still shown and undone" {
  tab = open_tab("/")
  tab.type("Repair credit", "500")
  tab.set_storage_full(true)
  tab.type("Address of the home", "A longer address than the example has")
  tab.type("Sale price", "5500000")
  expect tab.value("Address of the home") == "A longer address than the example has"
  tab.click("Undo")
  expect tab.value("Address of the home") == "A longer address than the example has"
  expect kept(tab) == "$221,897.97"
}
