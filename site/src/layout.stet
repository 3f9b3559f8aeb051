// What goes around the screens.
import icons { Icon }
import router
import widgets/dialog
import widgets/toasts
import widgets/tooltips
import ../../src/account { Me }
import ../../src/returns
import ./sign_in { SignInAgain }

pub view Layout(children: view()) {
  <title>"The Borrowed Berth Book"</title>
  if Server.session_ended { <SignInAgain/> }

  // An invisible screen keeps its typing and its scroll position.
  <div class.signed-out={Server.session_ended}>children()</div>

  // The last title wins, and the screen's may be private.
  if Server.session_ended { <title>"Sign in again"</title> }
}

// The closed book, for signing in and choosing a password.
pub view Cover(children: view()) {
  <div class="cover">
    <header>
      <Icon name={icons.anchor}/>
      <p class="cover-title">"The Borrowed Berth Book"</p>
      <p>"A register of absences and visiting boats"</p>
    </header>
    <main class="stack">children()</main>
  </div>
}

// The open book, for whoever is signed in.
pub view Book(children: view()) in Layout {
  live me = await Server.account.me()

  task live { await Server.follow_changes() }

  <div class="shell book">
    <header>
      <a class="brand" href="/" aria-label="The Borrowed Berth Book">
        <Icon name={icons.anchor}/><span>"The Borrowed Berth Book"</span>
      </a>
      <Contents me={@me}/>
      <div class="row">
        <a href="/account" aria-label="Your account">
          <Icon name={icons.signature}/><span>{@me.name}</span>
        </a>
        <button class="ghost small" on.click={Server.sign_out("/")}>"Sign out"</button>
      </div>
    </header>
    <main class="flow">children()</main>
  </div>
  <dialog.ConfirmDialog/>
  <toasts.ToastList/>
  <tooltips.Tooltips/>
}

view Contents(me: Me) {
  <nav>
    if me.rights.has(:see_harbor) {
      <a href="/harbor" aria-current={current_at("harbor") else current_at("berths")}>
        <Icon name={icons.sailboat}/>"Harbor"
      </a>
      <a href="/visitors" aria-current={current_at("visitors")}>
        <Icon name={icons.flag}/>"Visitors"
      </a>
    } else {
      <a href="/" aria-current={current_at("berths")}><Icon name={icons.sailboat}/>"My berth"</a>
    }
    if me.rights.has(:manage) {
      <ReturnsLink/>
      <a href="/credit" aria-current={current_at("credit")}><Icon name={icons.coins}/>"Credit"</a>
      <a href="/people" aria-current={current_at("people")}><Icon name={icons.users}/>"People"</a>
    }
  </nav>
}

view ReturnsLink() {
  live waiting = Server.returns.waiting()
  live count = @waiting?.size else 0

  <a href="/returns" aria-current={current_at("returns")}>
    <Icon name={icons.undo_2}/>
    <span>
      "Returns"
      if @count > 0 { <b class="count">"{@count}"</b> }
    </span>
  </a>
}

fn current_at(section: Str) -> Literal? {
  if (router.segments().first() else "") == section { "page" } else { none }
}

// An input and its label. If what's typed is refused, Stet puts the reason after the label, inside
// the div.
pub view Field(label: Str, ...input) {<div><label>{label} <input .../></label></div>}

pub view ReasonField(readers: Str) {
  <Field
    label="Why"
    name="reason"
    placeholder="Only {readers} will read this"
    autocomplete="off"
    required
  />
}

pub view FormDialog(title: Str, on.close, children: view()) {
  <dialog.Dialog aria-label={title} class="form-dialog" on.close={on.close()}>
    <h2>{title}</h2>
    children()
  </dialog.Dialog>
}

pub view FormButtons(submit: Str, on.cancel) {
  <footer>
    <button type="button" on.click={on.cancel()}>"Cancel"</button>
    <button class="primary">{submit}</button>
  </footer>
}
