// The page. Each screen is a view with an address, in one of the files that are imported here.

must only panic explicitly

import calls { CallError }
import site
import ./layout { Shell }
import ./account_screen
import ./confirm_screen
import ./desk_screen
import ./digest_screens
import ./forum_screen
import ./mail_screen
import ./new_thread_screen
import ./people_screen
import ./preview_screen
import ./reset_screens
import ./sign_in { SignInForm }
import ./stop_screen
import ./story_screen
import ./thread_screen

const config = site.Config {}

// This takes a screen's place if there's no such address, or if a query that the screen awaits is
// refused.
view ErrorPage(error: CallError) at else in Shell {
  // If a session has just ended, the layout is already offering a sign-in.
  if error.kind is :signed_out and not Server.session_ended {
    <SignInForm/>
  } else {
    <div class="empty">
      <h1>{error.message}</h1>
      <a href="/">"Go to the latest issue"</a>
    </div>
  }
}
