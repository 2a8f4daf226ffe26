// The proceeds sheet, with a column for each offer.
import fields
import icons { Icon }
import locale
import extra/data_table
import ../desk
import ../editor/editor { Subject }
import ../figures { dollars, signed_dollars }
import ../rules/home { Home }
import ../rules/offer { Offer }
import ../rules/sheet { Item, Line, Section }
import ../words
import ./warning { Warning }

type Style = heading | line | price | total | detail | later

data Cell { text: Text, note: Text = "", warnings: List<Text> = [], opens: Subject? = none }

// The first cell is the row's label, and then each offer has one.
data Row { id: Text, style: Style, cells: List<Cell>, is_printed: Bool = true }
Row is fields.Fields

pub view SheetTable() {
  live rows = sheet_rows(desk.home, desk.offers)
  live titles = ["Item"] + desk.offers.map(words.offer_name)
  live columns = List.filled_by(@titles.size, i => {
    data_table.column("{i}", @titles[i], numeric: i > 0, has_data: false)
  })

  live chosen_position = if desk.offers.size > 1 { desk.offers.find(desk.offer) } else { none }
  live one_page = data_table.Query { page_size: @rows.size }
  live table = data_table.table(@rows, row => row.id, @columns, @one_page)

  <section
    class="panel sheet"
    data-chosen={@chosen_position}
    style.--offers={desk.offers.size}
    style.--figure-width={figure_width(@rows)}
  >
    <header>
      <hgroup>
        <h2>"The proceeds sheet"</h2>
        <p class="screen-only">
          "Lines with a pencil apply to every offer. Choose one to change it."
        </p>
      </hgroup>
    </header>
    <div class="room">
      <data_table.Table table={@table} label="Proceeds sheet" cards={false}>
        view row(index, row) {
          <data_table.TableRow
            table={@table}
            index={index}
            row={row}
            cell={SheetCell}
            class="is-{row.record.style.name}"
            class.screen-only={not row.record.is_printed}
          />
        }
      </data_table.Table>
    </div>
  </section>
}

view SheetCell(row: Row, field: Text) {
  column = field.to_int() else return
  cell = row.cells.get(column) else return

  match cell.opens {
    none => <span class.label={column == 0}>{cell.text}</span>
    some(subject) if row.style == :heading => {
      {cell.text}
      <button
        class="link add screen-only"
        aria-label={subject.title()}
        on.click={editor.open(subject)}
      >
        "+ Add"
      </button>
    }
    some(subject) => {
      <button class="plain label" aria-label="Edit {cell.text}" on.click={editor.open(subject)}>
        {cell.text}
        <Icon class="screen-only" name={icons.pencil}/>
      </button>
    }
  }
  if not cell.note.is_empty() { " " <small>{cell.note}</small> }
  <Warning sentences={cell.warnings}/>
}

// The ems that each offer's column needs for the widest figure in any of them.
fn figure_width(rows: [Row]) -> F64 {
  var width = 0.0
  for row in rows {
    for cell in row.cells[1..] { width = max(width, figures.widest(cell.text)) }
  }

  width
}

fn sheet_rows(home: Home, offers: [Offer]) -> List<Row> {
  columns = offers.map(offer => sheet.itemize(home, offer))
  var rows: List<Row> = [
    plain_row(:detail, "Closing day", offers.map(offer => locale.date(offer.closing_day))),
  ]
  for section in Section.all {
    if section != :price { rows.push(heading_row(section, columns[0])) }
    for position, line in columns[0] {
      if line.item.section() != section { continue }
      cells = List.filled_by(offers.size, i => figure(columns[i][position], home, offers[i]))
      rows.push(item_row(line.item, cells))
    }
  }

  rows + total_rows(home, offers) + refund_rows(home, offers)
}

// A heading that has no lines stays on the screen, for its "+ Add".
fn heading_row(section: Section, lines: [Line]) -> Row {
  label = Cell { text: section.title, opens: editor.addition_to(section) }
  is_printed = lines.any(line => line.item.section() == section)
  Row { id: section.title, style: :heading, cells: [label], is_printed }
}

fn item_row(item: Item, cells: List<Cell>) -> Row {
  id = match item {
    :loan(loan) => "loan {loan.id}"
    :cost(cost) => "cost {cost.id}"
    :bill(bill) => "bill {bill.id}"
    else => words.item_name(item)
  }

  label = Cell {
    text: words.item_name(item),
    note: words.item_note(item),
    opens: editor.subject_of(item),
  }

  Row { id, style: if item is :price { :price } else { :line }, cells: [label] + cells }
}

fn figure(line: Line, home: Home, offer: Offer) -> Cell {
  if line.item is :price { return Cell { text: dollars(line.amount) } }
  text = if line.amount == 0 { "—" } else { signed_dollars(line.amount) }
  Cell { text, note: words.line_note(line, home, offer) }
}

fn total_rows(home: Home, offers: [Offer]) -> List<Row> {
  totals = offers.map(offer => home.proceeds(offer))
  var total = plain_row(:total, "The seller keeps", totals.map(dollars))
  for i, offer in offers {
    if totals[i] < 0 { total.cells[i + 1].note = "the seller has to bring this" }
    total.cells[i + 1].warnings = words.jump_warnings(home, offer)
  }

  if totals.size == 1 { return [total] }
  best = totals.max() else panic("a sale has an offer")
  gaps =
    totals.map(kept => if kept == best { "Keeps the most" } else { "{dollars(best - kept)} less" })
  [total, plain_row(:detail, "Compared", gaps)]
}

fn refund_rows(home: Home, offers: [Offer]) -> List<Row> {
  refunds = offers.map(offer => home.refund(offer))
  if refunds.all(refund => refund == 0) { return [] }
  texts = refunds.map(refund => if refund == 0 { "—" } else { dollars(refund) })
  var refund_row = plain_row(:later, "Interest refunded later", texts)
  refund_row.cells[0].note = "an estimate"

  totals = offers.map(offer => home.proceeds_with_refund(offer))
  var total_row = plain_row(:later, "With that refund", totals.map(dollars))
  for i, total in totals {
    if totals.size > 1 and total == totals.max() { total_row.cells[i + 1].note = "Most in the end" }
  }

  [refund_row, total_row]
}

fn plain_row(style: Style, label: Str, texts: [Text]) -> Row {
  Row { id: label, style, cells: [Cell { text: label }] + texts.map(text => Cell { text }) }
}
