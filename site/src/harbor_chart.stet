// A line for each berth and a column for each night, with the visitors drawn in the gaps.
import time
import ../../share/dates
import ../../share/nights { Day, Span }
import ../../share/sizes
import ../../src/harbor { Chart, ChartRow }
import ../../src/ledger { Night }
import ./ribbon { berth_link }
import ./stay_dialog { StayDialog, key_of }

pub view HarborChart(chart: Chart) {
  var open_key: Text? = none
  live bars = chart.rows.flat_map(row => copy row.bars)

  <div class="chart" role="group" aria-label="Chart of the berths">
    <div class="line heading">
      <div class="name label">"Berth"</div>
      <div class="track">
        for day in chart.period.from..chart.period.to {
          <div class="day" class.today={day == chart.today}>
            <small>{dates.short(day).first_bytes(2)}</small>
            "{nights.date(day).day}"
          </div>
        }
      </div>
    </div>
    for row in chart.rows {
      <BerthLine
        row={row}
        period={chart.period}
        today={chart.today}
        is_earlier={chart.is_earlier}
        on.open={@open_key = value}
      />
    }
  </div>
  <p class="row hint legend">
    <span><span class="swatch use-home"></span>"Holder's own"</span>
    <span>
      <span class="swatch use-free"></span>
      if chart.is_earlier { "Free" } else { "Free: pick a night to enter a visitor" }
    </span>
    <span><span class="swatch use-lent"></span>"Lent"</span>
    <span><span class="swatch use-free asked-back"></span>"Asked back by the holder"</span>
  </p>
  if @bars.first_where(bar => @open_key == key_of(bar.booking)) is some(bar) {
    <StayDialog booking={bar.booking} on.close={@open_key = none}/>
  }
}

view BerthLine(row: ChartRow, period: Span, today: Day, is_earlier: Bool, on.open: Text) {
  live as_of: time.Date? = if is_earlier { nights.date(today) } else { none }
  live month = nights.date(today.clamp(period.from, period.to - 1)).year_month()

  <div class="line">
    <a
      class="name"
      href={berth_link(row.id, @as_of, @month)}
      aria-label="Berth {row.name}"
      data-tip="Takes up to {row.room.text()}"
    >
      <b>{row.name}</b>
      <small>"{sizes.short(row.room.length)} m · {row.holder}"</small>
    </a>
    <div class="track">
      for night in row.nights {
        <div
          class="night use-{night.use.name}"
          class.asked-back={night.is_asked_back}
          class.tonight={night.day == today}
          style.grid-column-start="{column(period, night.day)}"
        >
          if night.use == :free and not night.is_asked_back and not is_earlier {
            <Gap row={row} night={night}/>
          }
        </div>
      }
      for bar in row.bars key bar.booking.id {
        <button
          class="plain bar"
          disabled={is_earlier}
          style.grid-column-start="{column(period, bar.nights.from)}"
          style.grid-column-end="{column(period, bar.nights.to)}"
          data-tip="{bar.booking.visit.boat}, {dates.range(bar.nights)}"
          on.click={on.open(key_of(bar.booking))}
        >
          {bar.booking.visit.boat}
        </button>
      }
    </div>
  </div>
}

// The keyboard skips these, since there are hundreds, and "Enter a visitor" leads to the same form.
view Gap(row: ChartRow, night: Night) {
  <a
    href="/visitors/new?berth={row.id}&night={nights.date(night.day)}"
    tabindex="-1"
    aria-label="Enter a visitor in {row.name} on {dates.short(night.day)}"
  ></a>
}

// The grid line at which a night begins. A stay that runs off the chart stops at its edge.
fn column(period: Span, day: Day) -> Int { day.clamp(period.from, period.to) - period.from + 1 }
