// The page. Each screen is a view with an address. To add one, write it in a file of its own and
// import that file here.
import calls { CallError }
import site
import ./layout { Entrance, Layout }
import ./account_screen
import ./ask_screen
import ./desk_screen
import ./edit_screen
import ./log_screen
import ./people_screen
import ./question_screen
import ./reset_screens
import ./rework_screen
import ./shops_screen
import ./sign_in { SignInForm }

// Crews share phones, so nothing that's half written outlasts a sign-out.
const config = site.Config { erase_unsent_at_sign_out: true }

// This takes a screen's place if there's no such address, or if a query that the screen awaits is
// refused.
view ErrorPage(error: CallError) at else in Layout {
  // If a session has just ended, the layout is already offering a sign-in.
  if error.kind is :signed_out and not Server.session_ended {
    <Entrance><SignInForm/></Entrance>
  } else {
    <div class="stack refused">
      <h1>{error.message}</h1>
      <a class="button" href="/">"Back to your desk"</a>
    </div>
  }
}
