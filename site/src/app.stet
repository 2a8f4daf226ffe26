// A home seller's proceeds sheet.
import ./desk
import ./views/bills_panel { BillsPanel }
import ./views/goal_panel { GoalPanel }
import ./views/offer_panel { OfferPanel }
import ./views/sheet_table { SheetTable }
import ./views/summary { Summary }

view Page() {
  <div class="page">
    <h1>"What the Seller Keeps"</h1>
    <main>
      <Summary home={desk.home} offer={desk.offer}/>
      <div class="controls"><OfferPanel/></div>
      <div class="details">
        <GoalPanel/>
        <SheetTable/>
        <BillsPanel/>
      </div>
    </main>
  </div>
}
