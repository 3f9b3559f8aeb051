// The early returns that wait for the manager.
import calls
import widgets/dialog
import widgets/toasts
import ../../share/dates
import ../../share/nights { Span }
import ../../share/replies { Reply }
import ../../src/harbor_time { Dates }
import ../../src/returns { Clash, Dispute, Waiting }
import ./layout { Book, Field, FormButtons, FormDialog }
import ./stay_dialog { OtherBerths }
import ./trips { return_text }

view ReturnsScreen() at "/returns" in Book {
  live all_waiting = await Server.returns.waiting()

  <title>"Early returns"</title>
  <hgroup>
    <h1>"Early returns"</h1>
    <p>"These clash with a visitor. Both entries stand as they are until you answer."</p>
  </hgroup>
  if @all_waiting.is_empty() { <p class="empty">"Nobody is waiting for an answer."</p> }
  for waiting in @all_waiting key "{waiting.dispute.berth_id}/{waiting.dispute.id}" {
    <WaitingCard waiting={waiting}/>
  }
}

view WaitingCard(waiting: Waiting) {
  live dispute = waiting.dispute
  live decision = calls.deciding_on(@dispute)
  var new_berths = Map<Int, Text>()  // by stay
  var is_declining = false

  fn grant() {
    choices: List<Text?> = @dispute.clashes.map(clash => @new_berths.get(clash.booking.id))
    if choices.any(choice => choice is none) {
      question = "Leave a visitor without a berth?"
      if not await dialog.confirm(
        question,
        accept: "Strike out their nights",
        is_destructive: true,
      ) {
        return
      }
    }

    await Server.returns.grant(@decision.seen, choices)
    toasts.show("{waiting.holder} has the berth back.", kind: :success)
  }

  fn choose(stay_id: Int, berth_id: Text) {
    if berth_id.is_empty() {
      _ = @new_berths.swap_remove(stay_id)
    } else {
      @new_berths[stay_id] = berth_id
    }
  }

  <article class="card stack dispute">
    <h2><a href="/berths/{@dispute.berth_id}">"Berth {waiting.berth}"</a></h2>
    <p class="early-return">
      "{waiting.holder} of "
      <i>{waiting.boat}</i>
      " asks {return_text(@dispute.nights, @dispute.wanted)}."
    </p>
    if @dispute.clashes.is_empty() { <p>"No visitor is in the way any longer."</p> }
    for clash in @dispute.clashes key clash.booking.id {
      <ClashRow
        clash={clash}
        initial={@new_berths.get(clash.booking.id) else ""}
        on.choose={choose(clash.booking.id, value)}
      />
    }
    <div class="row">
      <button
        class="primary"
        aria-label="Grant the return to {waiting.berth}"
        on.click={await grant()}
      >
        "Grant the return"
      </button>
      <button aria-label="Decline the return to {waiting.berth}" on.click={@is_declining = true}>
        "Decline"
      </button>
    </div>
    if @is_declining {
      <DeclineDialog dispute={@dispute} on.close={@is_declining = false}/>
    }
  </article>
}

view ClashRow(clash: Clash, initial: Text, on.choose: Text) {
  live visit = clash.booking.visit
  var chosen: Text = initial

  <div class="clash">
    <p>
      <i>{@visit.boat}</i>
      " would lose {nights_text(clash.lost)}, and keep {nights_text(clash.kept)}."
    </p>
    <label>
      "{@visit.boat} goes to"
      <OtherBerths
        booking={clash.booking}
        wanted={clash.lost.map(run => Dates {
          from: nights.date(run.from),
          to: nights.date(run.to),
        })}
        blank="No berth: strike out the lost nights"
        chosen={edit @chosen}
        shows_count
        aria-label="{@visit.boat} goes to"
        on.change={on.choose(@chosen)}
      />
    </label>
  </div>
}

fn nights_text(runs: [Span]) -> Text {
  match runs {
    [] => "no nights"
    [run] if run.count() == 1 => "the night of {dates.short(run.from)}"
    else => {
      ranges = runs.map(run => dates.range(run)).join(" and ")
      "{ranges} ({dates.night_count(runs.sum(run => run.count()))})"
    }
  }
}

view DeclineDialog(dispute: Dispute, on.close) {
  live decision = calls.deciding_on(dispute)

  <FormDialog title="Decline the return" on.close={on.close()}>
    <form on.submit={await Server.returns.decline(@decision.seen, form)}>
      <p>"The visitor keeps the berth, and the holder keeps the credit."</p>
      <fieldset>
        <legend>"Reply to the holder"</legend>
        for reply in Reply.all {
          <label>
            <input type="radio" name="reply" value={reply.name} checked={reply == :visitor_stays}/>
            {reply.words}
          </label>
        }
      </fieldset>
      <Field
        label="Remark (optional)"
        name="remark"
        placeholder="Only the staff will read this"
        autocomplete="off"
      />
      <FormButtons submit="Sign the book" on.cancel={on.close()}/>
    </form>
  </FormDialog>
}
