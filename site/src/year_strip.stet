// A berth's whole year in twelve small calendars, which turn the page to their month.
import icons { Icon }
import time { YearMonth }
import ../../share/dates
import ../../share/nights { first_year, last_year }
import ../../src/ledger { Night, Sheet }

pub fn nights_in(sheet: Sheet, month: YearMonth) -> List<Night> {
  (first, last) = (month.first_day().day_number(), month.last_day().day_number())
  sheet.nights.filter(night => first <= night.day <= last)
}

pub view YearStrip(sheet: Sheet, on.turn: YearMonth) {
  live year = sheet.month.year

  <div class="year no-print">
    <YearTurner
      year={@year}
      on.turn={on.turn(YearMonth { year: value, month: sheet.month.month })}
    />
    <div class="months">
      for number in 1..=12 {
        month = YearMonth { year: @year, month: number }
        <button
          class="plain"
          aria-label={dates.month(month)}
          aria-pressed={month == sheet.month}
          on.click={on.turn(month)}
        >
          <span class="label">{dates.month(month).first_bytes(3)}</span>
          <span class="days">
            for blank in 1..month.first_day().weekday() key blank { <span></span> }
            for night in nights_in(sheet, month) {
              <span class="use-{night.use.name}" class.today={night.day == sheet.today}></span>
            }
          </span>
        </button>
      }
    </div>
  </div>
}

pub view YearTurner(year: Int, on.turn: Int) {
  <div class="turner">
    <button
      class="ghost icon small"
      aria-label="Earlier year"
      disabled={year <= first_year}
      on.click={on.turn(year - 1)}
    >
      <Icon name={icons.chevron_left}/>
    </button>
    <strong>"{year}"</strong>
    <button
      class="ghost icon small"
      aria-label="Later year"
      disabled={year >= last_year}
      on.click={on.turn(year + 1)}
    >
      <Icon name={icons.chevron_right}/>
    </button>
  </div>
}
