// The page. Each screen is a view with an address, and is only served if its file is imported here.
import calls { CallError }
import site
import ./layout { Layout }
import ./account_screen
import ./adjust_screen
import ./claim_screen
import ./claims_screen
import ./dealers_screen
import ./machines_screen
import ./parts_screen
import ./payments_screen
import ./people_screen
import ./reset_screens
import ./sign_in { Welcome }
import ./visit_screens

const config = site.Config {}

// This takes a screen's place if there's no such address, or if a query that the screen awaits is
// refused.
view ErrorPage(error: CallError) at else in Layout {
  // If a session has just ended, the layout is already offering a sign-in.
  if error.kind is :signed_out and not Server.session_ended {
    <Welcome/>
  } else {
    <main class="flow narrow">
      <h1>{error.message}</h1>
      <div class="row">
        <a class="button" href="/">"Back to the desk"</a>
        if error.kind is :forbidden {
          <button class="ghost" on.click={Server.sign_out("/")}>"Sign out"</button>
        }
      </div>
    </main>
  }
}
