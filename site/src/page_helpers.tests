// What the page's tests share: ways to open the page on a sale, and to read back what it shows.
import codec
import json
import test_tabs { BrowserTab, css, open_blank_tab }
import ./rules/sale { Sale }

pub fn open_with(sale: Sale, has_touch: Bool = false) -> BrowserTab {
  open_with_json(json.encode(sale), has_touch: has_touch)
}

// Opens the page in a browser that has saved this text, which may be an old or a damaged sale.
pub fn open_with_json(saved: Str, has_touch: Bool = false) -> BrowserTab {
  tab = open_blank_tab()
  if has_touch { tab.add_touch_screen() }
  tab.store(:local, "sale", saved)
  tab.visit("/")
  tab
}

pub fn link_to(sale: Sale) -> Text { link_to_json(json.encode(sale)) }

pub fn link_to_json(shared: Str) -> Text { "/#sale={codec.base64_url(shared)}" }

// Chooses "Copy link", and returns the part of that link that follows its host.
pub fn copied_link(tab: BrowserTab) -> Text {
  tab.click("Copy link")
  link = tab.copied() else panic("nothing was copied")
  (_, some(fragment)) = link.cut_text("/#") else panic("the link has no fragment")
  "/#{fragment}"
}

// Returns the texts of the sheet's row that has this label, with one for each offer.
pub fn sheet_row(tab: BrowserTab, label: Str) -> List<Text> {
  labels = tab.texts(css(".sheet tr:not(.is-heading) .label"))
  position = labels.find(label) else panic("the sheet has no such row")
  cells = tab.texts(css(".sheet tr:not(.is-heading) td:not(:first-child)"))
  width = cells.size / labels.size
  cells[position * width..(position + 1) * width]
}

// Returns what's written under a line's name.
pub fn terms_of(tab: BrowserTab, label: Str) -> Text {
  cells = tab.texts(css(".is-line td:first-child"))
  terms = cells.filter_map(cell => cell.strip_prefix("{label} ").map(it => Text(it)))
  terms.first() else panic("the sheet has no such terms")
}

// Returns what the seller keeps from each offer, with any note or warning that's under it.
pub fn total_cells(tab: BrowserTab) -> List<Text> { sheet_row(tab, "The seller keeps") }

// Returns just the figures of those cells.
pub fn total_figures(tab: BrowserTab) -> List<Text> { tab.texts(css(".is-total td + td > span")) }

// Returns the first of those cells.
pub fn kept(tab: BrowserTab) -> Text { total_cells(tab)[0] }

// Chooses a form's button, which has to leave the saved sheet alone, and returns the reasons given.
pub fn refusal(tab: BrowserTab, button: Str) -> List<Text> {
  before = tab.stored(:local, "sale")
  tab.click(button)
  expect tab.stored(:local, "sale") == before
  tab.texts(css(".editor .alert"))
}

pub fn summary_warnings(tab: BrowserTab) -> List<Text> { tab.texts(css(".summary .warning p")) }

// Returns the warnings beside an offer's suggested price. The first offer is at position 0.
pub fn price_warnings(tab: BrowserTab, position: Int) -> List<Text> {
  tab.texts(css(".goal li:nth-child({position + 1}) .warning p"))
}
