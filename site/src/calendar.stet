// The hire's days, month by month: who holds each, and where the machine is.
import icons { Icon }
import time { Date, YearMonth }
import ../../share/details { Period }
import ../../share/overview { Overview }
import ../../share/wording
import ./day_editor { day_editor }
import ./parts { colour_of }
import ./stays { Whereabouts, stays_of, whereabouts }
import ./taps { can_tap }

// `changed` are the days on which a proposal has another holder than the booking.
pub view Calendar(editor: day_editor, changed: [Date] = []) {
  live stays = stays_of(editor.shown)
  live period = editor.saved.details.period

  for month in @period.first.year_month().through(@period.last.year_month()) key "{month}" {
    <div class="month">
      <h3>"{time.month_names[month.month - 1]} {month.year}"</h3>
      for name in wording.weekday_names {
        <span class="weekday" aria-hidden="true">{name}</span>
      }
      for day in whole_weeks(month, @period) key "{day}" {
        if day.year_month() != month {
          <span></span>
        } else if not @period.has(day) {
          <span class="day outside">{day.day}</span>
        } else {
          <Day
            hire={editor.shown}
            day={day}
            place={whereabouts(@stays, day)}
            class.unsaved={editor.taps.claiming.has(day) or editor.taps.giving_up.has(day)}
            class.changed={changed.has(day)}
            disabled={not can_tap(editor.saved, day, editor.aim) or editor.days_saving.has(day)}
            on.click={editor.tap(day)}
          />
        }
      }
    </div>
  }
  <ul class="legend" aria-label="Key">
    <li><Icon name={icons.truck}/>"Delivery"</li>
    <li><span class="swatch on_site"></span>"Machine on site"</li>
    <li><span class="swatch spare"></span>"Paid for, and spare"</li>
    if editor.aim is :proposal {
      <li><span class="swatch changed"></span>"Differs from the booking"</li>
    }
  </ul>
}

// The days of each week that has some of the period in this month.
fn whole_weeks(month: YearMonth, period: Period) -> List<Date> {
  first = if month.first_day() < period.first { period.first } else { month.first_day() }
  last = if month.last_day() > period.last { period.last } else { month.last_day() }
  first.monday().through(last.plus_days(7 - last.weekday()) else last)
}

view Day(hire: Overview, day: Date, place: Whereabouts, ...button) {
  live holder = hire.builder(hire.holders.get(day) else "")
  live is_mine = @holder?.id == hire.my_id
  live caption = if @is_mine { "You" } else { @holder?.name else unclaimed_caption(place) }

  <button
    type="button"
    class="plain day {place.name} colour-{@holder.map(colour_of) else 0}"
    class.held={@holder is not none}
    class.past={day < hire.today}
    aria-label="{wording.date(day)}: {if @caption.is_empty() { "Free" } else { @caption }}"
    aria-pressed={@is_mine}
    aria-current={if day == hire.today { "date" }}
    ...
  >
    <span class="day-number">{day.day}</span>
    if place is :arriving { <Icon name={icons.truck}/> }
    <span class="caption">{@caption}</span>
  </button>
}

table unclaimed_caption(place: Whereabouts) -> Text {
  :arriving or :on_site => "Idle"
  :spare                => "Spare"
  :away                 => ""
}
