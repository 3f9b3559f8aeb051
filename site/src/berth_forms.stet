// The manager's forms for a berth and its holder.
import calls
import editing { Draft }
import text_search
import widgets/combobox
import ../../share/money { Rate, currency_sign }
import ../../share/sizes { Dimensions }
import ../../src/berths
import ../../src/entries { Berth, Holder }
import ../../src/people { Person }
import ./layout { Field, FormButtons, FormDialog }

pub view NewBerthDialog(on.close) {
  var draft = Draft<Berth>.blank()

  <FormDialog title="A new berth" on.close={on.close()}>
    <form
      edits={edit @draft}
      key="new-berth"
      on.submit={
        _ = await Server.berths.add(form)
        form.reset()
        on.close()
      }
    >
      <BerthFields berth={edit @draft}/>
      <FormButtons submit="Add the berth" on.cancel={on.close()}/>
    </form>
  </FormDialog>
}

pub view ParticularsDialog(id: Text, on.close) {
  live berth = Server.berths.particulars(id)

  if @berth is some(berth) {
    <FormDialog title="The berth's particulars" on.close={on.close()}>
      <ParticularsForm id={id} berth={berth} on.close={on.close()}/>
    </FormDialog>
  }
}

view ParticularsForm(id: Text, berth: Berth, on.close) {
  var draft = Draft.of(berth)

  <form
    edits={edit @draft}
    key={id}
    on.submit={
      await Server.berths.update(id, form)
      on.close()
    }
  >
    <p class="hint">
      "A new rate is for visitors entered from now on. For a new holder, hand the berth over instead, or they'll get this one's credit."
    </p>
    <BerthFields berth={edit @draft}/>
    <FormButtons submit="Sign the book" on.cancel={on.close()}/>
  </form>
}

pub view HandoverDialog(id: Text, on.close) {
  live berth = Server.berths.particulars(id)

  if @berth is some(berth) {
    <FormDialog title="A new holder for {berth.name}" on.close={on.close()}>
      <HandoverForm id={id} holder={berth.holder} on.close={on.close()}/>
    </FormDialog>
  }
}

view HandoverForm(id: Text, holder: Holder, on.close) {
  live decision = calls.deciding_on(holder)
  var draft = Draft<Holder>.blank()

  <form
    edits={edit @draft}
    key={id}
    on.submit={
      await Server.berths.hand_over(id, @decision.seen, form)
      on.close()
    }
  >
    <p>"{holder.name} keeps the credit earned so far, and will no longer see this page."</p>
    <HolderFields holder={edit @draft}/>
    <FormButtons submit="Hand it over" on.cancel={on.close()}/>
  </form>
}

view BerthFields(edit berth: Draft<Berth>) {
  <Field label="Berth name" value={edit @berth.name} placeholder="A1" required/>
  <h3>"The largest boat that it takes"</h3>
  <SizeFields size={edit @berth.room}/>
  <h3>"Its rate for visitors"</h3>
  <RateFields rate={edit @berth.rate}/>
  <h3>"Its holder"</h3>
  <HolderFields holder={edit @berth.holder}/>
}

pub view SizeFields(edit size: Draft<Dimensions>) {
  <div class="fields">
    <Field label="Length (m)" inputmode="decimal" value={edit @size.length} required/>
    <Field label="Beam (m)" inputmode="decimal" value={edit @size.beam} required/>
    <Field label="Draft (m)" inputmode="decimal" value={edit @size.draft} required/>
  </div>
}

view RateFields(edit rate: Draft<Rate>) {
  <div class="fields">
    <Field
      label="Fee a night ({currency_sign})"
      inputmode="decimal"
      value={edit @rate.fee}
      required
    />
    <Field label="Holder's share (%)" inputmode="numeric" value={edit @rate.share} required/>
  </div>
}

view HolderFields(edit holder: Draft<Holder>) {
  live everyone = Server.people.list()
  var typed = ""
  live offered = (@everyone else []).filter(it => it.role is :holder).map(option_for)

  // In a book from before the rule against staff holders, this may be one of the staff.
  live saved =
    (@everyone else []).first_where(it => it.id == @holder.account_id.text()).map(option_for)

  <div class="fields">
    <Field label="Holder's name" value={edit @holder.name} required/>
    <Field label="Holder's boat" value={edit @holder.boat} required/>
  </div>
  <label>
    "Signs in as"
    <combobox.SelectField
      value={edit @holder.account_id}
      options={@offered.filter(option => text_search.contains(option.label, @typed))}
      saved={@saved}
      on.search={@typed = value}
      placeholder="No account"
    />
  </label>
  <p class="hint">
    "Invite them as a holder under People first. Without an account, you give their dates for them."
  </p>
}

fn option_for(person: Person) -> combobox.Option {
  combobox.Option { value: person.id, label: "{person.name} ({person.email})" }
}
