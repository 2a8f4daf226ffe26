import test_tabs { css, open_tab }
import ./page_helpers { copied_link, kept, link_to, open_with, price_warnings }
import ./rules/helpers { city_sale, plain_sale }

with test_tabs

fn link_from_agent() -> Text {
  agent = open_tab("/", browser: "agent")
  agent.type("Sale price", "550000")
  agent.type("Address of the home", "7 Peña Way #2")
  copied_link(agent)
}

test "a link opens the same sheet elsewhere, and a reload keeps later changes" {
  seller = open_tab(link_from_agent())
  expect kept(seller) == "$242,471.47" and seller.value("Address of the home") == "7 Peña Way #2"
  seller.type("Repair credit", "500")
  seller.reload()
  expect kept(seller) == "$245,471.47" and not seller.is_visible("Keep mine")
}

test "a link asks before it replaces someone's work" {
  link = link_from_agent()
  seller = open_tab("/")
  seller.type("Repair credit", "500")
  seller.visit(link)
  seller.click("Keep mine")
  expect kept(seller) == "$221,897.97"
  seller.visit(link)
  seller.click("Open it")
  expect kept(seller) == "$242,471.47"
}

test "a link to the very sheet that's saved just leaves the address bar" {
  tab = open_with(plain_sale())
  tab.visit(link_to(plain_sale()))
  expect tab.count(css("dialog, .toast")) == 0 and tab.is_disabled("Undo")
  expect tab.address() == "/" and kept(tab) == "$198,750.00"
}

test "a reload and a copied link each give the same sheet" {
  var sale = city_sale()
  if each(false, true) {
    (sale.home.costs[0].minimum, sale.home.costs[1].maximum) = (12_525, 7200)
  }

  tab = open_with(sale)
  before = tab.texts(css("main"))
  expect open_tab(copied_link(tab), browser: "seller").texts(css("main")) == before
  tab.reload()
  expect tab.texts(css("main")) == before
  for position in 0..3 {
    expect price_warnings(tab, position)
      == ["Just over $500,000, the goal is missed again until $501,300."]
  }

  expect tab.texts(css(".goal strong")) == List.filled(3, "$499,000")
}
