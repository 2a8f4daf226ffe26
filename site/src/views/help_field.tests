import test_tabs { BrowserTab, css, open_tab }
import ../page_helpers { copied_link, kept, open_with, sheet_row, total_cells }
import ../rules/helpers { day, help_sale }
import ../rules/sale { Sale }

with test_tabs

fn help_row(tab: BrowserTab) -> List<Text> { sheet_row(tab, "Closing cost help") }

fn chosen_unit(tab: BrowserTab) -> Text { tab.texts(css(".help [aria-pressed=true]")).join(" ") }

fn expect_first_figures(tab: BrowserTab) {
  expect help_row(tab) == ["−$13,860.00 3%", "−$5,000.00"]
  expect total_cells(tab) == ["$123,540.00", "$127,250.00"]
}

test "a percentage is a credit that's noted under its figure, on screen and in print" {
  tab = open_with(help_sale())
  expect_first_figures(tab)
  expect tab.texts(css(".summary dl > div"))[1..4]
    == ["Commissions −$23,100.00", "Taxes and fees $0.00", "Credits to the buyer −$15,360.00"]
  tab.set_printing(true)
  expect_first_figures(tab)
  expect tab.is_visible(css(".sheet small", text: "3%"))
}

test "a reload and a copied link keep each offer's help in its own form" {
  tab = open_with(help_sale())
  link = copied_link(tab)
  tab.reload()
  for opened in [tab, open_tab(link, browser: "seller")] {
    expect_first_figures(opened)
    expect chosen_unit(opened) == "%"
    opened.click("Baker $127,250.00")
    expect chosen_unit(opened) == "$"
  }
}

test "a percentage follows the price as it's typed or slid" {
  tab = open_with(help_sale())
  tab.type(each("Sale price", "Slide the price"), "470000")
  expect help_row(tab) == ["−$14,100.00 3%", "−$5,000.00"]
  expect total_cells(tab) == ["$130,900.00", "$127,250.00"]
}

test "half a cent of help goes up" {
  tab = open_with(help_sale())
  tab.type("Sale price", "462,001")
  tab.type("Closing cost help", "2.5")
  expect help_row(tab)[0] == "−$11,550.03 2.5%" and kept(tab) == "$125,850.91"
}

test "a percentage runs from a blank, which has no note, to the whole price" {
  tab = open_with(help_sale())
  tab.type("Closing cost help", "")
  expect help_row(tab)[0] == "—" and kept(tab) == "$137,400.00"
  tab.type("Closing cost help", "100")
  expect help_row(tab)[0] == "−$462,000.00 100%"
}

test "a percentage that can't be read is put back, with a reason" {
  tab = open_with(help_sale())
  tab.type("Closing cost help", each("101", "-1", "−1", "2.12345"))
  tab.focus("Buyer's name")
  expect tab.is_visible(
    "Closing cost help has to be a percentage from 0 to 100, so it was put back."
  )
  expect tab.value("Closing cost help") == "3"
  expect_first_figures(tab)
}

test "an added offer copies a percentage, which then follows its own price" {
  tab = open_with(help_sale())
  tab.click("Add offer")
  expect chosen_unit(tab) == "%"
  expect tab.value("Closing cost help") == "3" and help_row(tab)[2] == "−$13,860.00 3%"
  tab.type("Sale price", "470,000")
  expect help_row(tab) == ["−$13,860.00 3%", "−$5,000.00", "−$14,100.00 3%"]
}

test "a suggested price counts the help at that price" {
  tab = open_with(Sale { ..help_sale(), goal: 130_900 })
  expect tab.texts(css(".goal strong")) == ["$470,000", "$458,900"]
  tab.click("Use this price for Adams")
  expect kept(tab) == "$130,900.00"
}

test "switching to dollars keeps the amount, which then stays put" {
  tab = open_with(help_sale())
  tab.click("$")
  expect chosen_unit(tab) == "$" and tab.value("Closing cost help") == "13,860"
  expect help_row(tab)[0] == "−$13,860.00" and kept(tab) == "$123,540.00"
  tab.type("Sale price", "470,000")
  expect help_row(tab)[0] == "−$13,860.00" and kept(tab) == "$131,140.00"
  tab.click("Undo")
  tab.click("Undo")
  expect_first_figures(tab)
  expect chosen_unit(tab) == "%" and tab.value("Closing cost help") == "3"
  expect tab.is_disabled("Undo")
}

test "switching to a percentage starts at 0" {
  tab = open_with(help_sale())
  tab.click("Baker $127,250.00")
  tab.click("%")
  expect chosen_unit(tab) == "%" and tab.value("Closing cost help") == ""
  expect help_row(tab)[1] == "—" and total_cells(tab) == ["$123,540.00", "$132,250.00"]
  tab.type("Closing cost help", "1.75")
  expect help_row(tab)[1] == "−$7,962.50 1.75%"
    and total_cells(tab) == ["$123,540.00", "$124,287.50"]
}

test "a blank sheet starts in dollars, and each switch is a step of Undo, even at 0" {
  tab = open_with(Sale.blank(day("2027-07-15")))
  for unit in ["%", "$", "%"] { tab.click(unit) }
  tab.type("Closing cost help", "3")
  for unit in ["%", "$", "%", "$"] {
    tab.click("Undo")
    expect chosen_unit(tab) == unit and tab.value("Closing cost help") == ""
  }

  expect tab.is_disabled("Undo")
}

test "choosing the unit that the help already has changes nothing" {
  tab = open_with(help_sale())
  tab.click("%")
  tab.click("Baker $127,250.00")
  tab.click("$")
  expect_first_figures(tab)
  expect tab.is_disabled("Undo")
}

test "an entry that can't be read is put back before a switch" {
  tab = open_with(help_sale())
  tab.type("Closing cost help", "101")
  tab.click("$")
  expect tab.value("Closing cost help") == "13,860"
  expect tab.count(css(".toast"), showing: "so it was put back") == 1
}

test "a switch goes by the price from another tab, and both tabs show it" {
  first = open_with(help_sale())
  second = open_tab("/")
  second.type("Sale price", "470,000")
  second.type("Closing cost help", "2")
  first.click("$")
  for tab in [first, second] {
    expect chosen_unit(tab) == "$" and tab.value("Closing cost help") == "9,400"
  }
}

test "the choice works by keyboard, and keeps the focus" {
  tab = open_with(help_sale())
  _ = tab.bounding_box("$")  // This moves the test to a real browser.
  tab.focus("Closing cost help")
  tab.press("tab")
  tab.press("enter")
  expect chosen_unit(tab) == "$" and tab.is_focused("$")
  tab.press("tab")
  tab.press("space")
  expect chosen_unit(tab) == "%" and tab.is_focused("%")
}

test "the choice stands beside its field at any width" {
  tab = open_with(help_sale())
  for width in [320, 360, 680, 1110] {
    tab.resize(width, 800)
    expect not tab.overflows_horizontally(css("html"))
    field = tab.bounding_box(css(".help .input"))
    panel = tab.bounding_box(css(".offers"))
    for button in tab.bounding_boxes(css(".help button")) {
      expect field.x + field.width < button.x and button.x + button.width < panel.x + panel.width
      expect field.y < button.y + button.height / 2.0 < field.y + field.height
      expect button.width >= 44.0 and button.height >= 24.0
    }
  }
}
