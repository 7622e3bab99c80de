// The page. Each screen is a view with an address, in one of the files that are imported here.
import calls { CallError }
import site
import ./layout { Layout }
import ./entrance { Welcome }
import ./account_screen
import ./board_screen
import ./edit_listing_screen
import ./fields_screen
import ./listing_screen
import ./new_listing_screen
import ./people_screen
import ./reset_screens
import ./savings_screen
import ./sent_screen
import ./sign_in { SignInForm }
import ./yard_screen

// The page's settings, which an ordinary app leaves as they are.
const config = site.Config {}

// This takes a screen's place if there's no such address, or if a query that the screen awaits is
// refused.
view ErrorPage(error: CallError) at else in Layout {
  // If a session has just ended, the layout is already offering a sign-in.
  if error.kind is :signed_out and not Server.session_ended {
    <Welcome><SignInForm/></Welcome>
  } else {
    <main class="flow narrow">
      <h1>{error.message}</h1>
      <a href="/">"Go to the board"</a>
    </main>
  }
}
