// A month of closing days, each marked with what moving there would gain or cost the seller.
import icons { Icon }
import locale
import time
import ../figures { dollars }
import ../rules/days { Day, first_year, last_year }
import ../rules/home { Home }
import ../rules/money { Usd }
import ../rules/offer { Offer }

pub view Calendar(home: Home, offer: Offer, on.pick: Day) {
  var browsed: time.YearMonth? = none
  live month = @browsed else offer.closing_day.year_month()
  live kept = home.proceeds(offer)
  live tab_stop = if offer.closing_day.year_month() == @month {
    offer.closing_day
  } else {
    @month.first_day()
  }

  task follow_closing_day {
    restart on offer.closing_day

    @browsed = none
  }

  fn move(from: Day, days: Int) {
    date = from.plus_days(days) else return
    day = Day.of(date) else return
    @browsed = none
    on.pick(day)
    Window.focus("day-{day.day}")
  }

  <div class="calendar" role="group" aria-label="Other closing days">
    <div class="month">
      (earlier, later) = (month_after(@month, -1), month_after(@month, 1))
      <button
        class="ghost icon small"
        aria-label="Earlier month"
        disabled={earlier is none}
        on.click={@browsed = earlier}
      >
        <Icon name={icons.chevron_left}/>
      </button>
      <b aria-live="polite">{locale.date(@month.first_day(), :month_and_year)}</b>
      <button
        class="ghost icon small"
        aria-label="Later month"
        disabled={later is none}
        on.click={@browsed = later}
      >
        <Icon name={icons.chevron_right}/>
      </button>
    </div>
    <div class="days">
      for name in ["Su", "Mo", "Tu", "We", "Th", "Fr", "Sa"] {
        <span class="weekday" aria-hidden="true">{name}</span>
      }
      for date in @month.first_day().through(@month.last_day()) key date.day {
        day = Day.of(date) else continue
        gain = home.proceeds(Offer { ..offer, closing_day: day }) - @kept
        <button
          id="day-{day.day}"
          class="plain day"
          class.gain={gain > 0}
          class.loss={gain < 0}
          style.grid-column={day.weekday() % 7 + 1}
          aria-label="{locale.date(day, :month_and_day)}, {gain_in_words(gain)}"
          aria-pressed={day == offer.closing_day}
          tabindex={if day == @tab_stop { 0 } else { -1 }}
          on.click={on.pick(day)}
          on.keydown.left.prevent={move(day, -1)}
          on.keydown.right.prevent={move(day, 1)}
          on.keydown.up.prevent={move(day, -7)}
          on.keydown.down.prevent={move(day, 7)}
        >
          "{day.day} " <small>{rounded_gain(gain)}</small>
        </button>
      }
    </div>
    <small class="muted">"Dollars gained or lost by closing on that day instead."</small>
  </div>
}

fn month_after(month: time.YearMonth, count: Int) -> time.YearMonth? {
  other = try month.plus_months(count)
  if first_year <= other.year <= last_year { other } else { none }
}

fn gain_in_words(gain: Usd) -> Text {
  if gain == 0 { return "no change" }
  "{dollars(gain.abs())} {if gain > 0 { "more" } else { "less" }}"
}

// A day has room for about six characters.
fn rounded_gain(gain: Usd) -> Text {
  sign = if gain > 0 { "+" } else { "−" }
  whole = gain.abs().to_int(:half_up)
  match whole {
    0 => ""
    1..=9999 => "{sign}{whole.with_commas()}"
    else => "{sign}{locale.compact(whole)}"
  }
}
