// The first screen.
import ../../src/account
import ../../src/berths
import ./berth_forms { NewBerthDialog }
import ./layout { Book }

view Home() at "/" in Book {
  live me = await Server.account.me()
  live links = await Server.berths.list()
  var is_adding = false

  <header>
    <h1>"Berths"</h1>
    if @me.rights.has(:manage) {
      <button on.click={@is_adding = true}>"Add a berth"</button>
    }
  </header>
  <ul class="list">
    for berth in @links {
      <li><a href="/berths/{berth.id}">"{berth.name}: {berth.boat}"</a></li>
    }
  </ul>
  if @is_adding { <NewBerthDialog on.close={@is_adding = false}/> }
}
