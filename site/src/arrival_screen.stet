// Where a dockhand enters a visiting boat. The berths that can take it show as the form is filled.
import calls
import editing { Draft }
import router
import time
import widgets/toasts
import ../../share/dates
import ../../share/money
import ../../share/sizes { Dimensions }
import ../../src/account
import ../../src/harbor_time { Dates }
import ../../src/stays { Opening, Visit }
import ./berth_forms { SizeFields }
import ./layout { Book, Field, FormButtons }

// A free night on the harbor chart links here with its `berth` and `night`.
view ArrivalScreen(berth: Text = "", night: time.Date? = none) at "/visitors/new" in Book {
  live me = await Server.account.me()

  <title>"Enter a visitor"</title>
  <h1>"Enter a visitor"</h1>
  if @me.rights.has(:enter_visitors) {
    <ArrivalForm berth={berth} night={night}/>
  } else {
    <p>"Only the marina's staff can enter a visitor."</p>
  }
}

view ArrivalForm(berth: Text, night: time.Date?) {
  var chosen: Text = berth
  var draft = Draft<Visit>.blank().preset((edit new) => {
    if night is some(from) and from.plus_days(1) is some(to) { new.dates.set(Dates { from, to }) }
  })

  fn enter(visit: Visit) {
    if @chosen.is_empty() { fail calls.invalid("Choose a berth for the boat.") }
    await Server.stays.enter(@chosen, visit)
    toasts.show("{visit.boat} is in the book.", kind: :success)
  }

  <form
    class="arrival"
    edits={edit @draft}
    key="arrival"
    on.submit={
      await enter(form)
      form.reset()
      router.push("/harbor")
    }
  >
    <div class="columns">
      <div class="stack"><h2>"The boat"</h2><VisitFields visit={edit @draft}/></div>
      <div class="stack">
        <h2>"Where it can lie"</h2>
        if @draft.size.value() is some(size) and @draft.dates.value() is some(wanted) {
          <Openings size={size} wanted={wanted} chosen={edit @chosen}/>
        } else {
          <p class="empty">"Give the boat's size and dates to see which berths can take it."</p>
        }
      </div>
    </div>
    <FormButtons submit="Sign the book" on.cancel={router.push("/harbor")}/>
  </form>
}

pub view VisitFields(edit visit: Draft<Visit>) {
  <div class="fields">
    <Field label="Boat" value={edit @visit.boat} required/>
    <Field label="Skipper" value={edit @visit.skipper} required/>
  </div>
  <SizeFields size={edit @visit.size}/>
  <div class="fields">
    <Field label="Arrives" type="date" value={edit @visit.dates.from} required/>
    <Field label="Leaves" type="date" value={edit @visit.dates.to} required/>
  </div>
}

view Openings(size: Dimensions, wanted: Dates, edit chosen: Text) {
  live found = Server.stays.openings(size, [wanted])
  live night_count = time.days_between(wanted.from, wanted.to)

  if @found.failure is some(error) { <p class="empty">{error.message}</p> }
  if @found is some(openings) {
    free = openings.filter(it => it.objection is none)
    if free.is_empty() {
      <p class="empty">"No berth fits this boat and is free every night."</p>
    }
    <div class="openings">
      for opening in free {
        <label>
          <input
            type="radio"
            aria-label="Berth {opening.name}"
            checked={@chosen == opening.berth_id}
            on.change={@chosen = opening.berth_id}
          />
          <b>{opening.name}</b>
          <span class="muted">{opening.room.text()}</span>
          <span class="price">
            "{money.text(opening.nightly_fee * @night_count)} for {dates.night_count(@night_count)}"
          </span>
        </label>
      }
    </div>
    <Objections openings={openings.filter(it => it.objection is not none)}/>
  }
}

view Objections(openings: List<Opening>) {
  if not openings.is_empty() {
    <details class="objections">
      <summary>"Why not the others?"</summary>
      <ul>
        for opening in openings { <li class="hint">{opening.objection else ""}</li> }
      </ul>
    </details>
  }
}
