// The manager's way to open the book at an earlier day, and the ribbon that marks the place.
import icons { Icon }
import time
import widgets/menus
import ../../share/dates
import ../../share/nights { Day }
import ./layout { Field }

pub view TurnBack(edit as_of: time.Date?) {
  fn open_at(day: time.Date) {
    @as_of = day
    menus.close_popover()
  }

  <menus.Popover class="ghost" popup_label="An earlier day">
    view label() { <Icon name={icons.bookmark}/> "Turn back" }
    <form on.submit={open_at(form)} data-never-store="">
      <Field
        label="As the book read on"
        name="day"
        type="date"
        value={@as_of}
        min="2000-01-31"
        required
      />
      <button class="primary">"Open it there"</button>
    </form>
  </menus.Popover>
}

pub view Ribbon(day: Day, edit as_of: time.Date?) {
  <div class="ribbon" role="status">
    <p>"As the book read at the close of " <b>{dates.long(day)}</b></p>
    <div class="row no-print">
      <button class="small" on.click={@as_of = nights.date(day - 1)}>"Day before"</button>
      <button class="small" on.click={@as_of = nights.date(day + 1)}>"Day after"</button>
      <button class="small" on.click={@as_of = none}>"Back to today"</button>
    </div>
  </div>
}

// A link to a berth's page, which keeps the book open at the same day.
pub fn berth_link(id: Str, as_of: time.Date?, month: time.YearMonth) -> Href {
  if as_of is some(day) {
    "/berths/{id}?month={month}&as_of={day}"
  } else {
    "/berths/{id}?month={month}"
  }
}
