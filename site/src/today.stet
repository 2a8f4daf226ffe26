// Today's date, as far as the page can use it.
import locale
import time
import ./rules/days { Day }

// A device's clock can say anything. The example's dates run from a month before today to two
// months after, and these leave room for them.
const earliest_today = time.Date { year: days.first_year, month: 2, day: 1 }
const latest_today = time.Date { year: days.last_year, month: 10, day: 31 }

pub fn today() -> Day {
  now = Clock.now()
  date = locale.local_date(now) else time.date(now)
  max(earliest_today, min(date, latest_today))
}
