// The staff's first screen: today's movements, and a chart of every berth's nights.
import icons { Icon }
import time
import widgets/dialog
import ../../share/dates
import ../../share/nights { Span }
import ../../src/account
import ../../src/harbor { Movement }
import ../../src/sample
import ./berth_forms { NewBerthDialog }
import ./harbor_chart { HarborChart }
import ./layout { Book }
import ./ribbon { Ribbon, TurnBack }

view HarborScreen(
  edit from: time.Date? = none,
  edit as_of: time.Date? = none,
) at "/harbor" in Book {
  live me = await Server.account.me()
  live chart = await Server.harbor.chart(@from, @as_of)

  <title>"The harbor"</title>
  <header>
    <hgroup><h1>"The harbor"</h1><p>{dates.long(@chart.today)}</p></hgroup>
    <div class="row no-print">
      if @me.rights.has(:manage) { <TurnBack as_of={edit @as_of}/> }
      if not @chart.is_earlier { <Buttons may_manage={@me.rights.has(:manage)}/> }
    </div>
  </header>
  if @chart.is_earlier { <Ribbon day={@chart.today} as_of={edit @as_of}/> }
  if @chart.rows.is_empty() {
    <BlankBook may_fill={@me.rights.has(:manage) and not @chart.is_earlier}/>
  } else {
    <dl class="stats movements">
      <Movements title="Visitors arriving" boats={@chart.movements.arriving}/>
      <Movements title="Visitors leaving" boats={@chart.movements.leaving}/>
      <Movements title="Holders due back" boats={@chart.movements.returning}/>
    </dl>
    <WeekTurner period={@chart.period} from={edit @from}/>
    <HarborChart chart={@chart}/>
  }
}

view Buttons(may_manage: Bool) {
  var is_adding = false

  if may_manage {
    <button class="ghost" on.click={@is_adding = true}>"Add a berth"</button>
  }
  <a class="button primary" href="/visitors/new">"Enter a visitor"</a>
  if @is_adding { <NewBerthDialog on.close={@is_adding = false}/> }
}

view WeekTurner(period: Span, edit from: time.Date?) {
  <div class="row">
    <button
      class="icon"
      aria-label="A week earlier"
      on.click={@from = nights.date(period.from - 7)}
    >
      <Icon name={icons.chevron_left}/>
    </button>
    <button class="icon" aria-label="A week later" on.click={@from = nights.date(period.from + 7)}>
      <Icon name={icons.chevron_right}/>
    </button>
    <h2>{dates.range(Span { from: period.from, to: period.to - 1 })}</h2>
    if @from is not none {
      <button class="link" on.click={@from = none}>"This week"</button>
    }
  </div>
}

view Movements(title: Str, boats: List<Movement>) {
  <div>
    <dt>{title}</dt>
    if boats.is_empty() { <dd class="muted">"None"</dd> }
    for i, movement in boats key i {
      <dd><span><i>{movement.boat}</i> ", {movement.berth}"</span></dd>
    }
  </div>
}

view BlankBook(may_fill: Bool) {
  <div class="empty">
    <p>"There are no berths in the book yet."</p>
    if may_fill {
      <button
        on.click={
          warning =
            "Nothing in the book is ever erased, so only load it into a book that's for trying out."
          if await dialog.confirm("Load a sample season?", detail: warning, accept: "Load it") {
            await Server.sample.load()
          }
        }
      >
        "Load a sample season"
      </button>
    }
  </div>
}
