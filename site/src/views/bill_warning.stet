// Goes beside any figure that may be missing an earlier bill.
import icons { Icon }
import locale
import ../rules/proceeds { Home, Offer }

pub view BillWarning(home: Home, offer: Offer) {
  live bills = home.bills_starting_late(offer)

  if not @bills.is_empty() {
    <div class="alert warning" role="note" aria-label="Warning">
      for bill in @bills {
        <p>
          <Icon name={icons.triangle_alert}/>
          "Not counted: any {bill.name} before {locale.date(bill.first_day)}."
        </p>
      }
    </div>
  }
}
