// The page. Each screen is a view with an address. To add one, write it in a file of its own and
// import that file here.
import calls { CallError }
import site
import ./layout { Layout }
import ./account_screen
import ./book_screen
import ./chapter_screen
import ./family_screen
import ./home_screen
import ./overview_screen
import ./paste_screen
import ./people_screen
import ./reading_screen
import ./reset_screens
import ./welcome { Welcome }

// Families share devices, so unsaved writing mustn't outlast a sign-out.
const config = site.Config { erase_unsent_at_sign_out: true }

// This takes a screen's place if there's no such address, or if a query that the screen awaits is
// refused.
view ErrorPage(error: CallError) at else in Layout {
  // If a session has just ended, the layout is already offering a sign-in.
  if error.kind is :signed_out and not Server.session_ended {
    <Welcome/>
  } else {
    <div class="stack dead-end">
      <h1>{error.message}</h1>
      <a href="/">"Go to your memoirs"</a>
    </div>
  }
}
