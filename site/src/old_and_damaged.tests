// Links and saved sheets that today's page didn't write. People keep their links, so the old ones
// are written out here, and not made by today's code.
import json
import test_tabs { css, open_tab }
import ./page_helpers { copied_link, kept, link_to_json, open_with_json, sheet_row, total_cells }
import ./rules/helpers { city_sale, help_sale }

with test_tabs

const damaged_link = "That link is damaged or cut short, so it wasn't opened."
const damaged_sheet = "The saved sheet couldn't be read, so this is the example."

test "a link from the first version still opens" {
  saved = `{"offers":[{"id":1,"price":300000.00,"closing_day":"2027-03-22","buyer_agent":2.5}]}`
  expect kept(open_tab(link_to_json(saved))) == "$292,500.00"
}

test "a link from before there were bands, minimums and maximums has the same figures" {
  saved = `{"offers":[{"id":1,"price":300000.01,"closing_day":"2027-03-22"}],"home":{"costs":[`
    + `{"id":1,"name":"Agent","kind":"commission","basis":{"percent":3.0000}},`
    + `{"id":2,"name":"Stamps","kind":"fee","basis":{"per_bracket":[5.00,"five_hundred"]}},`
    + `{"id":3,"name":"Title","kind":"fee","basis":{"flat":900.00}}]}}`
  expect kept(open_tab(link_to_json(saved))) == "$287,095.01"
}

const before_percentages = `{"address":"","home":{"costs":[{"id":1,"name":"Listing agent",`
  + `"kind":"commission","basis":{"percent":2.5000}}],"loans":[{"id":1,"name":"Mortgage",`
  + `"payoff":300000.00,"good_through":"2027-07-15","daily_interest":0.00}],"bills":[],`
  + `"closing_day_owner":"buyer"},"offers":[{"id":1,"buyer":"Adams","price":462000.00,`
  + `"closing_day":"2027-07-15","buyer_agent":2.5000,"repair_credit":1500.00,`
  + `"closing_help":13860.00},{"id":2,"buyer":"Baker","price":455000.00,`
  + `"closing_day":"2027-07-15","buyer_agent":2.5000,"repair_credit":0.00,`
  + `"closing_help":5000.00}],"goal":0.00,"step":"hundred"}`

test "a link or a saved sheet from before there were percentages opens in dollars" {
  tab = if each(true, false) {
    open_tab(link_to_json(before_percentages))
  } else {
    open_with_json(before_percentages)
  }

  expect tab.texts(css(".help [aria-pressed=true]")) == ["$"]
  expect tab.value("Closing cost help") == "13,860"
  expect tab.texts(css(".sheet th")) == ["Item", "Adams", "Baker"]
  expect sheet_row(tab, "Closing cost help") == ["−$13,860.00", "−$5,000.00"]
  expect total_cells(tab) == ["$123,540.00", "$127,250.00"]
}

test "a link that's cut short is refused" {
  link = copied_link(open_tab("/", browser: "agent"))
  seller = open_tab(link.first_bytes(200))
  expect seller.is_visible(damaged_link)
  expect kept(seller) == "$218,897.97"
}

test "a saved sheet that can't be read is reported" {
  tab = open_with_json(`{"offers":[]}`)
  expect tab.is_visible(damaged_sheet)
}

test "a link whose bands break a rule is damaged" {
  saved = json.encode(city_sale()).replace("500000.00", "500000").replace("1.0000", "1")
  band = `{"rate":1,"limit":500000}`
  rising = List.filled_by(10, i => band.replace("500000", "{i + 1}"))
  (lower, is_sound) = each<(Text, Bool)>(
    (band, true),
    (rising[..9].join(","), true),
    (rising.join(","), false),
    ("", false),
    ("{band},{band}", false),
    (band.replace("500000", "0"), false),
    (band.replace("500000", "1000000000"), false),
    (band.replace(":1,", ":1.4251,"), false),
  )

  expect saved.contains(band)
  tab = open_tab(link_to_json(saved.replace(band, lower)))
  expect tab.is_visible("Edit City tax") == is_sound
  expect tab.is_visible(damaged_link) != is_sound
}

test "a link or a saved sheet whose minimum or maximum breaks a rule is damaged" {
  (terms, is_sound) = each(
    (`{"percent":1},"minimum":5,"maximum":5`, true),
    (`{"percent":1},"minimum":5.01,"maximum":5`, false),
    (`{"percent":1},"minimum":-1`, false),
    (`{"flat":5}`, true),
    (`{"flat":5},"minimum":1`, false),
    (`{"flat":5},"maximum":9`, false),
  )

  saved = `{"offers":[{"id":1,"price":1,"closing_day":"2027-03-22"}],`
    + `"home":{"costs":[{"id":1,"name":"Fee","kind":"fee","basis":`
    + terms
    + `}]}}`
  tab = open_tab(link_to_json(saved))
  expect tab.is_visible("Edit Fee") == is_sound
  tab.store(:local, "sale", saved)
  tab.reload()
  expect tab.is_visible(damaged_sheet) != is_sound
}

test "a saved sheet or a link with a percentage outside 0 to 100 is damaged" {
  (percent, is_damaged) = each(("101", true), ("100.0001", true), ("-1", true), ("100", false))
  saved = json.encode(help_sale()).replace("3.0000", percent)
  tab = open_with_json(saved)
  expect tab.is_visible(damaged_sheet) == is_damaged
  seller = open_tab(link_to_json(saved), browser: "seller")
  expect seller.is_visible(damaged_link) == is_damaged
}
