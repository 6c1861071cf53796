// The page. Each screen is a view with an address, in one of the files that's imported here.
import calls { CallError }
import site
import ./layout { Layout, Lobby }
import ./account_screen
import ./call_sheets_screen
import ./cast_screen
import ./certificates_screen
import ./contest_screen
import ./dancers_screen
import ./entry_screen
import ./home_screen
import ./order_screen
import ./people_screen
import ./reset_screens
import ./results_screen
import ./routine_screen
import ./routines_screen
import ./scoring_screen
import ./sign_in { SignInForm }

// A studio's devices are shared, and a judge's unsaved marks are as secret as the saved ones.
const config = site.Config { erase_unsent_at_sign_out: true }

// This takes a screen's place if there's no such address, or if a query that the screen awaits is
// refused.
view ErrorPage(error: CallError) at else in Layout {
  // If a session has just ended, the layout is already offering a sign-in.
  if error.kind is :signed_out and not Server.session_ended {
    <Lobby><SignInForm/></Lobby>
  } else {
    <div class="empty refusal">
      <h1>{error.message}</h1>
      <a href="/">"Back to the contest"</a>
    </div>
  }
}
