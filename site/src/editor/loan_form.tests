import test_tabs { open_tab }
import ../page_helpers { sheet_row }

with test_tabs

test "a second loan is paid off too" {
  tab = open_tab("/")
  tab.click("Add a loan")
  tab.type("Name", "Equity line")
  tab.type("Payoff figure", "$20,000")
  tab.type("Good through", "2027-04-06")
  tab.type("Interest for each day after that", "4.5")
  tab.click("Save")
  expect sheet_row(tab, "Equity line")
    == ["−$20,045.00 10 days of interest", "−$20,193.50 43 days of interest", "−$20,000.00"]
}
