// Opens the page on a sale and reads its figures back, for its tests.
import codec
import json
import test_tabs { BrowserTab, css, open_blank_tab }
import ./rules/sale { Sale }

pub fn open_with(sale: Sale, has_touch: Bool = false) -> BrowserTab {
  tab = open_blank_tab()
  if has_touch { tab.add_touch_screen() }
  tab.store(:local, "sale", json.encode(sale))
  tab.visit("/")
  tab
}

pub fn link_to(sale: Sale) -> Text { "/#sale={codec.base64_url(json.encode(sale))}" }

// Returns the texts of the sheet's row that has this label, with one for each offer.
pub fn sheet_row(tab: BrowserTab, label: Str) -> List<Text> {
  labels = tab.texts(css(".sheet tr:not(.is-heading) .label"))
  position = labels.find(label) else panic("the sheet has no such row")
  cells = tab.texts(css(".sheet tr:not(.is-heading) td:not(:first-child)"))
  width = cells.size / labels.size
  cells[position * width..(position + 1) * width]
}

// Returns what's written under a line's name.
pub fn terms_of(tab: BrowserTab, label: Str) -> Text {
  cells = tab.texts(css(".is-line td:first-child"))
  terms = cells.filter_map(cell => cell.strip_prefix("{label} ").map(it => Text(it)))
  terms.first() else panic("the sheet has no such terms")
}

// Returns what the seller keeps from the first offer.
pub fn kept(tab: BrowserTab) -> Text { sheet_row(tab, "The seller keeps")[0] }
