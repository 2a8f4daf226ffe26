import test_tabs { BrowserTab, css }
import ../reading { open_with, sheet_row }
import ../rules/helpers { summer_sale }

with test_tabs

const tax_warning = "Not counted: any Property tax before Jul 1, 2027."

fn summary_warnings(tab: BrowserTab) -> List<Text> { tab.texts(css(".summary .warning p")) }

// The first offer is at position 0.
fn price_warnings(tab: BrowserTab, position: Int) -> List<Text> {
  tab.texts(css(".goal li:nth-child({position + 1}) .warning p"))
}

test "an offer that closes before the tax year is warned, in its summary and with its price" {
  tab = open_with(summer_sale())
  expect sheet_row(tab, "The seller keeps") == ["$180,000.00", "$180,670.00"]
  expect tab.texts(css(".goal strong")) == ["$400,000", "$400,300"]
  expect summary_warnings(tab) == [tax_warning]
  expect price_warnings(tab, 0) == [tax_warning] and price_warnings(tab, 1).is_empty()

  tab.click("Baker $180,670.00")
  expect summary_warnings(tab).is_empty()
  tab.set_printing(true)
  expect price_warnings(tab, 0) == [tax_warning] and price_warnings(tab, 1).is_empty()
}
