// Works out the rows of the proceeds sheet, which sheet_table.stet draws.
import fields
import locale
import ../editor/editor { Subject }
import ../figures { dollars, signed_dollars }
import ../rules/home { Home }
import ../rules/money { Usd }
import ../rules/offer { Offer }
import ../rules/sheet { Item, Line, Section }
import ../words

pub type Style = heading | line | price | total | detail | later

// `opens` is the form that a line's pencil or a heading's "+ Add" leads to.
pub data Label { text: Text, note: Text = "", opens: Subject? = none }

pub data Cell { text: Text, note: Text = "", warnings: List<Text> = [] }

// A heading has no cells, and any other row has one for each offer.
pub data Row { id: Text, style: Style, label: Label, cells: List<Cell>, is_printed: Bool = true }
pub Row is fields.Fields

pub fn rows_for(home: Home, offers: [Offer]) -> List<Row> {
  columns = offers.map(offer => sheet.itemize(home, offer))
  days = offers.map(offer => Cell { text: locale.date(offer.closing_day) })
  var rows: List<Row> = [named_row(:detail, "Closing day", days)]
  for section in Section.all {
    if section != :price { rows.push(heading_row(section, columns[0])) }
    for position, line in columns[0] {
      if line.item.section() != section { continue }
      cells = List.filled_by(offers.size, i => line_cell(columns[i][position], home, offers[i]))
      rows.push(item_row(line.item, cells))
    }
  }

  rows + total_rows(home, offers) + refund_rows(home, offers)
}

// A heading that has no lines stays on the screen, for its "+ Add".
fn heading_row(section: Section, lines: [Line]) -> Row {
  label = Label { text: section.title, opens: editor.addition_to(section) }
  is_printed = lines.any(line => line.item.section() == section)
  Row { id: section.title, style: :heading, label, cells: [], is_printed }
}

fn item_row(item: Item, take cells: List<Cell>) -> Row {
  id = match item {
    :loan(loan) => "loan {loan.id}"
    :cost(cost) => "cost {cost.id}"
    :bill(bill) => "bill {bill.id}"
    else => words.item_name(item)
  }

  label = Label {
    text: words.item_name(item),
    note: words.item_note(item),
    opens: editor.subject_of(item),
  }

  Row { id, style: if item is :price { :price } else { :line }, label, cells }
}

fn line_cell(line: Line, home: Home, offer: Offer) -> Cell {
  if line.item is :price { return Cell { text: dollars(line.amount) } }
  text = if line.amount == 0 { "—" } else { signed_dollars(line.amount) }
  Cell { text, note: words.line_note(line, home, offer) }
}

fn total_rows(home: Home, offers: [Offer]) -> List<Row> {
  totals = offers.map(offer => home.proceeds(offer))
  cells = List.filled_by(offers.size, i => Cell {
    text: dollars(totals[i]),
    note: if totals[i] < 0 { "the seller has to bring this" } else { "" },
    warnings: words.jump_warnings(home, offers[i]),
  })

  total_row = named_row(:total, "The seller keeps", cells)
  best = best_of(totals) else return [total_row]
  gaps = totals.map(total => Cell {
    text: if total == best { "Keeps the most" } else { "{dollars(best - total)} less" },
  })

  [total_row, named_row(:detail, "Compared", gaps)]
}

fn refund_rows(home: Home, offers: [Offer]) -> List<Row> {
  refunds = offers.map(offer => home.refund(offer))
  if refunds.all(refund => refund == 0) { return [] }
  refund_cells =
    refunds.map(refund => Cell { text: if refund == 0 { "—" } else { dollars(refund) } })

  totals = offers.map(offer => home.proceeds_with_refund(offer))
  best = best_of(totals)
  total_cells = totals.map(total => Cell {
    text: dollars(total),
    note: if total == best { "Most in the end" } else { "" },
  })

  [
    named_row(:later, "Interest refunded later", refund_cells, note: "an estimate"),
    named_row(:later, "With that refund", total_cells),
  ]
}

// Returns the highest of the offers' totals, or none if there's just one and nothing to compare.
fn best_of(totals: [Usd]) -> Usd? {
  if totals.size > 1 { totals.max() } else { none }
}

// Makes a row that's no line of the sheet, so its name is enough for an id.
fn named_row(style: Style, name: Str, take cells: List<Cell>, note: Str = "") -> Row {
  Row { id: name, style, label: Label { text: name, note }, cells }
}
