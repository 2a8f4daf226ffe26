import test_tabs { css, open_tab }
import ./page_helpers { copied_link, kept, link_to, link_to_json, open_with }
import ./rules/helpers { plain_sale }

with test_tabs

fn link_from_agent() -> Text {
  agent = open_tab("/", browser: "agent")
  agent.type("Sale price", "550000")
  agent.type("Address of the home", "7 Peña Way #2")
  copied_link(agent)
}

test "a link opens the same sheet elsewhere, and a reload keeps later changes" {
  seller = open_tab(link_from_agent())
  expect kept(seller) == "$242,471.47" and seller.value("Address of the home") == "7 Peña Way #2"
  seller.type("Repair credit", "500")
  seller.reload()
  expect kept(seller) == "$245,471.47" and not seller.is_visible("Keep mine")
}

test "a link asks before it replaces someone's work" {
  link = link_from_agent()
  seller = open_tab("/")
  seller.type("Repair credit", "500")
  seller.visit(link)
  seller.click("Keep mine")
  expect kept(seller) == "$221,897.97"
  seller.visit(link)
  seller.click("Open it")
  expect kept(seller) == "$242,471.47"
}

test "a link to the very sheet that's saved just leaves the address bar" {
  tab = open_with(plain_sale())
  tab.visit(link_to(plain_sale()))
  expect tab.count(css("dialog, .toast")) == 0 and tab.is_disabled("Undo")
  expect tab.address() == "/" and kept(tab) == "$198,750.00"
}

test "a link that's cut short is refused" {
  seller = open_tab(link_from_agent().first_bytes(200))
  expect seller.is_visible("That link is damaged or cut short, so it wasn't opened.")
  expect kept(seller) == "$218,897.97"
}

// People keep their links, so this one is written out, and not made by today's code.
test "a link from the first version still opens" {
  saved = `{"offers":[{"id":1,"price":300000.00,"closing_day":"2027-03-22","buyer_agent":2.5}]}`
  expect kept(open_tab(link_to_json(saved))) == "$292,500.00"
}

test "a link from before there were bands, minimums and maximums has the same figures" {
  saved = `{"offers":[{"id":1,"price":300000.01,"closing_day":"2027-03-22"}],"home":{"costs":[`
    + `{"id":1,"name":"Agent","kind":"commission","basis":{"percent":3.0000}},`
    + `{"id":2,"name":"Stamps","kind":"fee","basis":{"per_bracket":[5.00,"five_hundred"]}},`
    + `{"id":3,"name":"Title","kind":"fee","basis":{"flat":900.00}}]}}`
  expect kept(open_tab(link_to_json(saved))) == "$287,095.01"
}
