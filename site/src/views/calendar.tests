import test_tabs { css, open_tab }
import ../page_helpers { kept }

with test_tabs

test "each day says what closing then would change, and picking it changes just that much" {
  tab = open_tab("/")
  days = tab.texts(css(".day"))
  expect days.size == 30 and days[0] == "1 +841" and days[29] == "30 −785"
  expect days[14..17] == ["15 +56", "16", "17 −56"]
  tab.click("Apr 1, $840.85 more")
  expect kept(tab) == "$219,738.82" and tab.value("Closing day") == "2027-04-01"
}

test "a day stands under its weekday" {
  tab = open_tab("/")
  for (day, weekday) in [(1, "Th"), (4, "Su")] {
    expect tab.bounding_box(css("#day-{day}")).x
      == tab.bounding_box(css(".weekday", text: weekday)).x
  }
}

test "browsing leaves the closing day alone, and the calendar goes to a typed one" {
  tab = open_tab("/")
  tab.click("Later month")
  expect tab.is_visible("May 10, $1,343.59 less") and kept(tab) == "$218,897.97"
  tab.type("Closing day", "2099-12-31")
  expect tab.is_visible("December 2099") and tab.is_disabled("Later month")
}

test "the arrow keys move the closing day, across months too" {
  tab = open_tab("/")
  tab.focus("Apr 16, no change")
  for key in ["down", "down", "right", "right", "left", "down", "down", "up"] { tab.press(key) }
  expect tab.value("Closing day") == "2027-05-08" and tab.is_focused("May 8, no change")
}

test "a large gain or loss is shortened, and keeps its sign" {
  tab = open_tab("/")
  tab.click("Edit Mortgage")
  tab.type("Interest for each day after that", "20000")
  tab.click("Save")
  expect tab.texts(css(".day"))[14..17] == ["15 +20K", "16", "17 −20K"]
}
