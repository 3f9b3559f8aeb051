// The book opens at the harbor for the staff, and at their own page for a holder.
import router
import ../../src/account
import ../../src/berths
import ./layout { Book }

view Home() at "/" in Book {
  live me = await Server.account.me()
  live own = await Server.berths.list()

  task turn_to_first_page {
    restart on @own

    if @me.rights.has(:see_harbor) {
      router.replace("/harbor")
    } else if @own is [only] {
      router.replace("/berths/{only.id}")
    }
  }

  if not @me.rights.has(:see_harbor) and @own.size != 1 {
    <h1>"Your berths"</h1>
    if @own.is_empty() {
      <p class="empty">"The manager hasn't put a berth in your name yet."</p>
    }
    <ul class="list">
      for berth in @own {
        <li><a href="/berths/{berth.id}">"Berth {berth.name}"</a><i>{berth.boat}</i></li>
      }
    </ul>
  }
}
