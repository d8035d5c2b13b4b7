// The page. Each screen is a view with an address, in one of the files that's imported here.
import calls { CallError }
import messages
import site
import ./layout { PlainLayout }
import ./account_screen
import ./fields_screen
import ./home_screen
import ./people_screen
import ./reset_screens
import ./seed_screen
import ./sign_in { SignInForm }
import ./suggestions_screen
import ./varieties_screen
import ./variety_screen
import ./zones_screen

const config = site.Config {}

// This takes a screen's place if there's no such address, or if a query that the screen awaits is
// refused.
view ErrorPage(error: CallError) at else in PlainLayout {
  // If a session has just ended, the layout is already offering a sign-in.
  if error.kind is :signed_out and not Server.session_ended {
    <SignInForm/>
  } else {
    <h1>{error.message}</h1>
    <a href="/">{say(:home)}</a>
  }
}

table Say | text: Literal? {
  home    | `Go to the first page`
}

Say is translated
