// The page. Each screen is a view with an address. To add one, write it in a file of its own and
// import that file here.
import calls { CallError }
import site
import ./board_screen
import ./host_screen
import ./layout { Layout }
import ./account_screen
import ./home_screen
import ./log_screen
import ./marshal_screen
import ./people_screen
import ./plan_screen
import ./reset_screens
import ./sign_in { SignInForm }

// The page's settings, which an ordinary app leaves as they are.
const config = site.Config {}

// This takes a screen's place if there's no such address, or if a query that the screen awaits is
// refused.
view ErrorPage(error: CallError) at else in Layout {
  <main class="flow narrow">
    // If a session has just ended, the layout is already offering a sign-in.
    if error.kind is :signed_out and not Server.session_ended {
      <Welcome/>
      <SignInForm/>
    } else {
      <h1>{error.message}</h1>
      <a href="/">"Go to your processions"</a>
    }
  </main>
}

view Welcome() {
  <div class="welcome">
    <div class="lanterns">
      for place in 0..5 { <img src="/lantern.svg" alt=""/> }
    </div>
    <h1>"Keeping the Procession Together"</h1>
    <p class="muted">"See where every troupe is, where gaps are opening, and who should wait."</p>
  </div>
}
