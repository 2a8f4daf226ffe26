// Each divided bill as a strip of days, cut at the chosen offer's closing.
import locale
import time
import ../desk
import ../figures { dollars }
import ../rules/bills { Bill }
import ../rules/days { Closing }
import ../rules/money { Usd }
import ../rules/split { Share, Split }
import ../words { day_count, offer_name }

pub view BillsPanel() {
  live closing = desk.home.closing(desk.offer)

  <section class="panel bills screen-only">
    <header>
      <hgroup>
        <h2>"Who owes whom"</h2>
        <p>"For {offer_name(desk.offer)}, closing on {locale.date(@closing.day)}."</p>
      </hgroup>
      <label>
        "The closing day belongs to"
        <select
          value={@closing.belongs_to}
          on.change={desk.change(sale => sale.home.closing_day_owner = value)}
        >
          <option value="buyer">"The buyer"</option>
          <option value="seller">"The seller"</option>
        </select>
      </label>
    </header>
    if desk.home.bills.is_empty() {
      <p class="muted">
        "Add a bill to the sheet, such as property tax, to see it divided by the day."
      </p>
    }
    for bill in desk.home.bills { <DividedBill bill={bill} closing={@closing}/> }
  </section>
}

// Past this many, the bills between the first and the last are summed up in a sentence.
const max_strips = 4

view DividedBill(bill: Bill, closing: Closing) {
  live splits = bill.splits(closing)

  <article>
    <h3><span>{bill.name}</span> " " <span>{who_owes(bill.credit(closing))}</span></h3>
    if @splits.size <= max_strips {
      for i, part in @splits key i { <Strip part={part}/> }
    } else {
      between = @splits[1..@splits.size - 1]
      <Strip part={@splits[0]}/>
      <p>
        "The next {between.size} bills are all the seller's. {who_owes(between.sum(part => part.credit()))} for those."
      </p>
      <Strip part={@splits[@splits.size - 1]}/>
    }
    if bill.starts_after(closing) {
      <p>"The closing comes before this bill starts. Any earlier bill isn't counted."</p>
    }
  </article>
}

view Strip(part: Split) {
  <div class="strip">
    <small>
      "{date_text(part.period.start)} to {date_text(part.period.end - 1)} · {dollars(part.amount)} · "
      if part.is_prepaid { "prepaid by the seller" } else { "unpaid, so the buyer will pay it" }
    </small>
    <div class="bar" aria-hidden="true">
      <div class="seller" style.flex-grow={part.seller.days}></div>
      if part.seller.days > 0 and part.buyer.days > 0 { <div class="cut"></div> }
      <div class="buyer" style.flex-grow={part.buyer.days}></div>
    </div>
    <div class="shares">
      <span>"Seller: {share_text(part.seller)}"</span>
      " "
      <span>"Buyer: {share_text(part.buyer)}"</span>
    </div>
  </div>
}

fn who_owes(credit: Usd) -> Text {
  if credit > 0 { return "The buyer owes the seller {dollars(credit)}" }
  if credit < 0 { return "The seller owes the buyer {dollars(-credit)}" }
  "Nothing is owed"
}

fn share_text(share: Share) -> Text { "{day_count(share.days)}, {dollars(share.amount)}" }

fn date_text(number: time.DayNumber) -> Text { locale.date(time.Date.from_day_number(number)) }
