// All that a person enters, and the changes that they can make to it.
import json { Json }
import ./bills { Bill }
import ./costs { Cost }
import ./days { Day }
import ./goal { Step }
import ./home { Home }
import ./loans { Loan }
import ./money { Amount }
import ./offer { Offer }

pub const max_offers = 3

pub data Sale {
  address: Text = "",
  home: Home = Home {},
  offers: List<Offer>,
  goal: Amount = 0,
  step: Step = :hundred,
} where 1 <= offers.size <= max_offers

// A link has to say which version its offers are, just as a saved sheet does.
pub Sale is Json { is_saved = true }

pub fn Sale.blank(closing_day: Day) -> Sale {
  Sale { offers: [Offer { id: 1, price: 0, closing_day }] }
}

// Adds an offer on the same terms as `model`. Returns its id, or none if there's no room.
pub fn Sale.add_offer(edit self, model: Offer) -> Int? {
  claim (result is none) == (old @offers.size == 3)
  claim if result is none { identical(self, old self) }
  claim if result is some(id) {
    @offers == old @offers + [Offer { ..model, id, buyer: "" }]
      and every other in old @offers { other.id != id }
  }

  claim identical(self, Sale { ..old self, offers: @offers })

  if @offers.size == max_offers { return none }
  id = free_id(@offers.map(offer => offer.id))
  @offers.push(Offer { ..model, id, buyer: "" })
  id
}

pub fn Sale.change_offer(edit self, id: Int, make_change: pure fn(edit Offer)) {
  // What an offer leaves depends on just it and the home, so no other offer's figures can move.
  claim identical(self, Sale { ..old self, offers: @offers }) and @offers.size == old @offers.size
  claim every i, other in old @offers { other.id == id or identical(@offers[i], other) }

  position = @offers.find_where(offer => offer.id == id) else return
  make_change(edit @offers[position])
}

// The last offer can't be removed.
pub fn Sale.remove_offer(edit self, id: Int) {
  spec is_removable = old @offers.size > 1 and any offer in old @offers { offer.id == id }
  claim @offers.size == old @offers.size - (if is_removable { 1 } else { 0 })
  claim every offer in old @offers { offer.id == id or @offers.has(offer) }
  claim identical(self, Sale { ..old self, offers: @offers })

  position = @offers.find_where(offer => offer.id == id) else return
  if @offers.size > 1 { _ = @offers.remove(position) }
}

// A line that a person can add, edit or remove.
pub type Entry = cost(Cost) | loan(Loan) | bill(Bill)

pub fn Entry.name(self) -> Text {
  match self {
    :cost(cost) => cost.name
    :loan(loan) => loan.name
    :bill(bill) => bill.name
  }
}

spec fn has_entry(home: Home, entry: Entry) -> Bool {
  match entry {
    :cost(cost) => home.costs.has(cost)
    :loan(loan) => home.loans.has(loan)
    :bill(bill) => home.bills.has(bill)
  }
}

// A cost, a loan and a bill may share an id.
spec fn is_same_line(a: Entry, b: Entry) -> Bool {
  match (a, b) {
    (:cost(one), :cost(other)) => one.id == other.id
    (:loan(one), :loan(other)) => one.id == other.id
    (:bill(one), :bill(other)) => one.id == other.id
    else => false
  }
}

spec fn has_version(home: Home, entry: Entry) -> Bool {
  any other: Entry { has_entry(home, other) and is_same_line(other, entry) }
}

// No line is on the sheet twice.
spec fn has_no_repeats(home: Home) -> Bool {
  (every i, cost in home.costs {
    every j in 0..i { home.costs[j].id != cost.id }
  })
    and (every i, loan in home.loans {
      every j in 0..i { home.loans[j].id != loan.id }
    })
    and (every i, bill in home.bills {
      every j in 0..i { home.bills[j].id != bill.id }
    })
}

// Returns the sheet's own version of this line.
pub fn Sale.version_of(self, entry: Entry) -> Entry? {
  match entry {
    :cost(cost) => :cost(try @home.costs.first_where(it => it.id == cost.id))
    :loan(loan) => :loan(try @home.loans.first_where(it => it.id == loan.id))
    :bill(bill) => :bill(try @home.bills.first_where(it => it.id == bill.id))
  }
}

// What came of saving or removing a line.
pub type Outcome = done | too_large | out_of_date | gone

// Replaces the line that has this entry's id. `seen` is that line as it was when the person began
// to edit it, or none if it's being added.
pub fn Sale.save(edit self, entry: Entry, seen: Entry? = none) -> Outcome {
  claim if result is :done { @home.is_in_range() } else { identical(self, old self) }
  claim if old (@home.costs.size + @home.loans.size + @home.bills.size) < 2000 {
    result is not :too_large
  }

  // Nobody erases a figure that they haven't seen.
  claim every other: Entry {
    if has_entry(old @home, other) and seen != other { has_entry(@home, other) }
  }

  // Nor does a form change anything once the line that it showed has changed or gone.
  claim if seen is some(line) and not has_entry(old @home, line) { identical(self, old self) }

  claim if result is :out_of_date {
    old @version_of(entry) is some(other)
      and has_entry(old @home, other)
      and is_same_line(other, entry)
      and seen != other
  }

  claim (result is :gone) == (seen is not none and not has_version(old @home, entry))

  // The entry is on the sheet just once, and nothing else changes.
  claim if result is :done { has_entry(@home, entry) }
  claim if has_no_repeats(old @home) { has_no_repeats(@home) }
  claim every other: Entry {
    is_same_line(other, entry) or has_entry(@home, other) == has_entry(old @home, other)
  }

  claim identical(self, Sale { ..old self, home: @home })
    and @home.closing_day_owner == old @home.closing_day_owner

  latest = @version_of(entry)
  if latest != seen { return refusal(latest) }
  var home = @home
  match entry {
    :cost(cost) => put(edit home.costs, cost, it => it.id)
    :loan(loan) => put(edit home.loans, loan, it => it.id)
    :bill(bill) => put(edit home.bills, bill, it => it.id)
  }

  if not home.is_in_range() { return :too_large }
  @home = home
  :done
}

// `entry` is the line as the person saw it.
pub fn Sale.remove(edit self, entry: Entry) -> Outcome {
  claim if result is not :done { identical(self, old self) }
  claim (result is :gone) == not has_version(old @home, entry)
  claim if has_no_repeats(old @home) { (result is :done) == has_entry(old @home, entry) }
  claim result is not :too_large
  claim if old @home.is_in_range() { @home.is_in_range() }

  // Just that line goes, so nobody removes one that they haven't seen just as it is.
  claim if result is :done {
    every other: Entry {
      has_entry(@home, other) == (has_entry(old @home, other) and other != entry)
    }
  }

  claim if has_no_repeats(old @home) { has_no_repeats(@home) }
  claim identical(self, Sale { ..old self, home: @home })
    and @home.closing_day_owner == old @home.closing_day_owner

  latest = @version_of(entry)
  if latest != entry { return refusal(latest) }
  match entry {
    :cost(cost) => @home.costs.retain(other => other != cost)
    :loan(loan) => @home.loans.retain(other => other != loan)
    :bill(bill) => @home.bills.retain(other => other != bill)
  }

  :done
}

// `latest` is the sheet's version of a line, and isn't the one that was seen.
fn refusal(latest: Entry?) -> Outcome {
  if latest is none { :gone } else { :out_of_date }
}

fn put<T: Owned>(edit items: List<T>, take item: T, id_of: fn(T) -> Int) {
  match items.find_where(other => id_of(other) == id_of(item)) {
    some(position) => items[position] = item
    none => items.push(item)
  }
}

fn free_id(taken: [Int]) -> Int {
  claim not taken.has(result)

  var id = 1
  while taken.has(id) { id += 1 }
  id
}

// Reads a sale that was saved or sent, which may have been changed by hand on the way.
pub fn Sale.read(text: Str) -> Sale? {
  claim if result is some(sale) { sale.home.is_in_range() }
  claim if result is some(sale) { has_no_repeats(sale.home) }
  claim if result is some(sale) {
    every i, offer in sale.offers {
      every j in 0..i { sale.offers[j].id != offer.id }
    }
  }

  sale = try json.try_decode<Sale>(text)
  if not sale.home.is_in_range() { return none }
  id_lists = [
    sale.offers.map(offer => offer.id),
    sale.home.costs.map(cost => cost.id),
    sale.home.loans.map(loan => loan.id),
    sale.home.bills.map(bill => bill.id),
  ]
  if id_lists.any(ids => Set.of(ids).size != ids.size) { return none }
  sale
}
