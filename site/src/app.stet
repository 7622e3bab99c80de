// The page. Each screen is a view with an address, in one of the files that are imported here.
import calls { CallError }
import site
import ./account_screen
import ./board_screen
import ./edit_listing_screen
import ./entrance { Welcome }
import ./fields_screen
import ./layout { Layout }
import ./listing_screen
import ./new_listing_screen
import ./people_screen
import ./reset_screens
import ./savings_screen
import ./sent_screen
import ./sign_in { SignInForm }
import ./yard_screen

const config = site.Config {}

// This takes a screen's place if there's no such address, or if a query that the screen awaits is
// refused.
view ErrorPage(error: CallError) at else in Layout {
  // If a session has just ended, the layout is already offering a sign-in.
  if error.kind is :signed_out and not Server.session_ended {
    <Welcome><SignInForm/></Welcome>
  } else {
    <div class="empty">
      <h1>{error.message}</h1>
      <a href="/">"Go to the board"</a>
    </div>
  }
}
