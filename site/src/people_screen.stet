// The manager's list of accounts. For anyone else the query is refused, and they get the error
// page.
import editing { Draft }
import icons { Icon }
import widgets/menus
import widgets/toasts
import ../../src/entries { Name }
import ../../src/people { Person }
import ../../src/roles { Role }
import ./layout { Book, Field, FormButtons, FormDialog }

view PeopleScreen() at "/people" in Book {
  live everyone = await Server.people.list()

  <title>"People"</title>
  <h1>"People"</h1>
  <div class="spread">
    <ul class="list">
      for person in @everyone.sorted_by(it => (-Int(it.role), it.name[..])) {
        <PersonRow person={person}/>
      }
    </ul>
    <div><InviteForm/></div>
  </div>
}

view InviteForm() {
  <form
    class="card"
    on.submit={
      await Server.people.invite(form)
      form.reset()
      toasts.show("The invitation is on its way.", kind: :success)
    }
  >
    <h2>"Invite someone"</h2>
    <Field label="Their name" name="name" required autocomplete="off"/>
    <Field label="Their email" name="email" type="email" required autocomplete="off"/>
    <label>
      "Their role"
      <select name="role">
        for role in Role.all key role {
          <option value={role}>{role.name}</option>
        }
      </select>
    </label>
    <p class="hint">
      "Give a holder their berth in its particulars. A manager can demote or disable any other manager, including you."
    </p>
    <button class="primary">"Invite"</button>
  </form>
}

view PersonRow(person: Person) {
  var is_renaming = false

  <li tabindex="-1">
    <div><b>{person.name}</b><small>{person.email}</small></div>
    if person.is_disabled { <span class="badge danger">"disabled"</span> }
    if person.is_invited { <span class="badge warning">"invited"</span> }
    <span class="label">{person.role.name}</span>
    <menus.Menu class="ghost icon" aria-label="Change {person.email}">
      view label() { <Icon name={icons.ellipsis}/> }
      <menus.MenuItem on.click={@is_renaming = true}>"Rename"</menus.MenuItem>
      if person.may_change { <AccountItems person={person}/> }
    </menus.Menu>
    if @is_renaming {
      <RenameDialog person={person} on.close={@is_renaming = false}/>
    }
  </li>
}

view AccountItems(person: Person) {
  for role in Role.all.filter(it => it != person.role) key role {
    <menus.MenuItem on.click={await Server.people.set_role(person.id, role)}>
      "Make {role.name}"
    </menus.MenuItem>
  }
  <menus.MenuItem on.click={await Server.people.set_disabled(person.id, not person.is_disabled)}>
    if person.is_disabled { "Enable" } else { "Disable" }
  </menus.MenuItem>
  if person.is_invited {
    <menus.MenuItem on.click={await Server.people.withdraw(person.id)}>
      "Withdraw the invitation"
    </menus.MenuItem>
  }
}

view RenameDialog(person: Person, on.close) {
  var draft = Draft<Name>.of(person.name)

  <FormDialog title="Rename" on.close={on.close()}>
    <form
      edits={edit @draft}
      key={person.id}
      on.submit={
        await Server.people.rename(person.id, form)
        on.close()
      }
    >
      <Field label="Signs the book as" value={edit @draft} required/>
      <p class="hint">
        "Notes that are already signed keep the old name, so no other account can take it."
      </p>
      <FormButtons submit="Save" on.cancel={on.close()}/>
    </form>
  </FormDialog>
}
