import clock { FakeClock }
import test_tabs { open_tab, role }
import ./page_helpers { kept }

with test_tabs

test "the page opens on a device whose clock has been reset to 1970"
    with Clock = FakeClock { ms: 0 } {
  expect open_tab("/").count(role(:tab)) == 3
}

test "each use of today's date works in the months around the first and the last year" {
  new_year =
    time.parse(each("2000-01-01T12:00:00Z", "2100-01-01T12:00:00Z")) else panic("that's a time")
  with Clock = FakeClock { ms: (new_year + 24h * each(-62, -61, -1, 0, 30, 31)).ms() } {
    tab = open_tab("/")
    expect tab.count(role(:tab)) == 3
    tab.click("New")
    tab.click("Blank sheet")
    tab.click("Add a loan")
    tab.type("Name", "X")
    tab.type("Payoff figure", "5")
    tab.click("Save")
    expect kept(tab) == "−$5.00 the seller has to bring this"
  }
}
