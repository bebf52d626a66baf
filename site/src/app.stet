// The page. Each screen is a view with an address. To add one, write it in a file of its own and
// import that file here.
import calls { CallError }
import site
import ./account_screen
import ./case_screen
import ./diary_screen
import ./directory_screen
import ./intake_screen
import ./layout { Entrance, Layout }
import ./people_screen
import ./phone_screen
import ./reset_screens
import ./settings_screen
import ./sign_in { SignInForm }
import ./waiting_screen
import ./weather_screen

// Office computers are shared, so nothing that's unsent outlasts a sign-out.
const config = site.Config { erase_unsent_at_sign_out: true }

// This takes a screen's place if there's no such address, or if a query that the screen awaits is
// refused.
view ErrorPage(error: CallError) at else in Layout {
  <Entrance>
    // If a session has just ended, the layout is already offering a sign-in.
    if error.kind is :signed_out and not Server.session_ended {
      <SignInForm/>
    } else {
      <h1>{error.message}</h1>
      <a href="/">"Go to the waiting list"</a>
    }
  </Entrance>
}
