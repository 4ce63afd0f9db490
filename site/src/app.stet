// The page. Each screen is a view with an address. To add one, write it in a file of its own and
// import that file here.
import calls { CallError }
import messages { translate }
import site
import ./layout { Layout }
import ./account_screen
import ./answers_screen
import ./candidate_screen
import ./desk_screen
import ./home_screen
import ./matches_screen
import ./overview_screen
import ./people_screen
import ./replies_screen
import ./reset_screens
import ./statements_screen
import ./welcome { Welcome }

// A sign-out erases unsent drafts, so that the next person at a shared computer can't read them.
const config = site.Config { erase_unsent_at_sign_out: true }

// This takes a screen's place if there's no such address, or if a query that the screen awaits is
// refused.
view ErrorPage(error: CallError) at else in Layout {
  // If a session has just ended, the layout is already offering a sign-in.
  if error.kind is :signed_out and not Server.session_ended {
    <Welcome/>
  } else {
    <main class="flow narrow">
      <div class="empty">
        <h1>{error.message}</h1>
        <a class="button" href="/">{translate("Go to the elections")}</a>
      </div>
    </main>
  }
}
