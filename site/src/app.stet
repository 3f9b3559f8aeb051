// The page. Each screen is a view with an address.
import calls { CallError }
import site
import ./account_screen
import ./arrival_screen
import ./berth_screen
import ./credit_screen
import ./harbor_screen
import ./home_screen
import ./layout { Cover, Layout }
import ./pay_everyone_screen
import ./people_screen
import ./reset_screens
import ./returns_screen
import ./sign_in { SignInForm }
import ./statement_screen
import ./visitors_screen

// The page's settings, which an ordinary app leaves as they are.
const config = site.Config {}

// This takes a screen's place if there's no such address, or if a query that the screen awaits is
// refused.
view ErrorPage(error: CallError) at else in Layout {
  // If a session has just ended, the layout is already offering a sign-in.
  if error.kind is :signed_out and not Server.session_ended {
    <Cover><SignInForm/></Cover>
  } else {
    <div class="card stack slip mishap">
      <h1>{error.message}</h1>
      <a href="/">"Back to the book"</a>
    </div>
  }
}
