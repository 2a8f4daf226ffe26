// A home seller's proceeds sheet.
import ./views/sheet_table { SheetTable }

view Page() {
  <main class="flow">
    <h1>"What the Seller Keeps"</h1>
    <SheetTable/>
  </main>
}
