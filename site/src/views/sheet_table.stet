// The proceeds sheet, with a column for each offer.
import icons { Icon }
import extra/data_table
import ../desk
import ../editor/editor
import ../words
import ./figure_width
import ./sheet_rows { Label, Row }
import ./warning { Warning }

pub view SheetTable() {
  live rows = sheet_rows.rows_for(desk.home, desk.offers)
  live names = desk.offers.map(words.offer_name)
  live columns = [data_table.column("item", "Item", has_data: false)]
    + List.filled_by(@names.size, i => {
      data_table.column("{i}", @names[i], numeric: true, has_data: false)
    })

  live chosen_position = if desk.offers.size > 1 { desk.offers.find(desk.offer) } else { none }
  live one_page = data_table.Query { page_size: @rows.size }
  live table = data_table.table(@rows, row => row.id, @columns, @one_page)

  <section
    class="panel sheet"
    data-chosen={@chosen_position}
    style.--offers={desk.offers.size}
    style.--figure-width={widest_figure(@rows)}
  >
    <header>
      <hgroup>
        <h2>"The proceeds sheet"</h2>
        <p class="screen-only">
          "Lines with a pencil apply to every offer. Choose one to change it."
        </p>
      </hgroup>
    </header>
    <div class="room">
      <data_table.Table table={@table} label="Proceeds sheet" cards={false}>
        view row(index, row) {
          <data_table.TableRow
            table={@table}
            index={index}
            row={row}
            cell={SheetCell}
            class="is-{row.record.style.name}"
            class.screen-only={not row.record.is_printed}
          />
        }
      </data_table.Table>
    </div>
  </section>
}

// `field` is "item" in the first column, and an offer's position in each of the others.
view SheetCell(row: Row, field: Text) {
  if field.to_int() is some(position) {
    cell = row.cells.get(position) else return
    <span>{cell.text}</span>
    if not cell.note.is_empty() { " " <small>{cell.note}</small> }
    <Warning sentences={cell.warnings}/>
  } else {
    <RowLabel label={row.label} is_heading={row.style == :heading}/>
  }
}

view RowLabel(label: Label, is_heading: Bool) {
  match label.opens {
    none => <span class="label">{label.text}</span>
    some(subject) if is_heading => {
      {label.text}
      <button
        class="link add screen-only"
        aria-label={subject.title()}
        on.click={editor.open(subject)}
      >
        "+ Add"
      </button>
    }
    some(subject) => {
      <button class="plain label" aria-label="Edit {label.text}" on.click={editor.open(subject)}>
        {label.text}
        <Icon class="screen-only" name={icons.pencil}/>
      </button>
    }
  }
  if not label.note.is_empty() { " " <small>{label.note}</small> }
}

// The ems that each offer's column needs for the widest figure in any of them.
fn widest_figure(rows: [Row]) -> F64 {
  var width = 0.0
  for row in rows {
    for cell in row.cells { width = max(width, figure_width.widest_in(cell.text)) }
  }

  width
}
