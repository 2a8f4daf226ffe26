// Calendar days, and which side of a sale each one belongs to.
import time

pub const first_year = 2000
pub const last_year = 2099

// A date field passes through the years 2, 20 and 202 on its way to 2027, and this keeps those out.
pub type Day = time.Date where first_year <= it.year <= last_year, "Use a date from 2000 to 2099."

pub const latest_day: Day = time.Date { year: last_year, month: 12, day: 31 }

pub type Party = seller | buyer

// Whether the closing day itself is the buyer's or the seller's is a matter of local custom.
pub data Closing { day: Day, belongs_to: Party }

// Says who has the home on the day with this number.
pub spec fn Closing.owner_on(self, day_number: Int) -> Party {
  if day_number < @day.day_number() { return :seller }
  if day_number > @day.day_number() { return :buyer }
  @belongs_to
}

// Returns the number of the first day that's the buyer's.
pub fn Closing.handover(self) -> Int {
  claim every day_number: Int { (@owner_on(day_number) == :buyer) == (day_number >= result) }

  match @belongs_to {
    :buyer => @day.day_number()
    :seller => @day.day_number() + 1
  }
}

// A run of days, by their numbers. It has `start`, and stops just short of `end`.
pub data Period { start: time.DayNumber, end: time.DayNumber } where start < end

pub fn Period.days(self) -> Int { @end - @start }
