// The page. Each screen is a view with an address. They're in the files that are imported here.
import calls { CallError }
import site
import ./layout { Layout }
import ./account_screen
import ./change_screen
import ./desk_screen
import ./holders_screen
import ./home_screen
import ./land_screen
import ./my_walks_screen
import ./people_screen
import ./plan_screen
import ./request_screen
import ./reset_screens
import ./stretch_screen
import ./trailhead_screen
import ./walk_screen
import ./welcome { Welcome }

const config = site.Config {}

// This takes a screen's place if there's no such address, or if a query that the screen awaits is
// refused.
view ErrorPage(error: CallError) at else in Layout {
  // If a session has just ended, the layout is already offering a sign-in.
  if error.kind is :signed_out and not Server.session_ended {
    <Welcome/>
  } else {
    <main class="flow narrow">
      <h1>{error.message}</h1>
      <a href="/">"Go to the first screen"</a>
    </main>
  }
}
