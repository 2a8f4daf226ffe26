// A home seller's proceeds sheet.
import ./views/offer_panel { OfferPanel }
import ./views/sheet_table { SheetTable }

view Page() {
  <div class="page">
    <h1>"What the Seller Keeps"</h1>
    <main>
      <div class="controls"><OfferPanel/></div>
      <div class="details"><SheetTable/></div>
    </main>
  </div>
}
