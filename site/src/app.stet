// The page. Each screen is a view with an address, in one of the files that's imported here.
import calls { CallError }
import site
import ./layout { Layout }
import ./account_screen
import ./history_screen
import ./holiday_editor
import ./holiday_end_editor
import ./holidays_screen
import ./lobby_screens
import ./month_screen
import ./pattern_editor
import ./pattern_screen
import ./people_screen
import ./proposal_screen
import ./reset_screens
import ./review_all_screen
import ./swap_editor
import ./welcome { Welcome }
import ./year_screen

const config = site.Config {}

// This takes a screen's place if there's no such address, or if a query that the screen awaits is
// refused.
view ErrorPage(error: CallError) at else in Layout {
  // If a session has just ended, the layout is already offering a sign-in.
  if error.kind is :signed_out and not Server.session_ended {
    <Welcome/>
  } else {
    <main class="flow narrow">
      <h1>{error.message}</h1>
      <a href="/calendars">"Go to your calendars"</a>
    </main>
  }
}
