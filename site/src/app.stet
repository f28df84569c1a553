// The page. Each screen is a view with an address. To add one, write it in a file of its own and
// import that file here.
import calls { CallError }
import site
import widgets/dialog
import ../../src/bench
import ../../src/cutting_list
import ../../src/panes
import ./layout { Narrow }
import ./account_screen
import ./bench_screen
import ./cutting_screens
import ./job_screen
import ./measure_screen
import ./my_panes_screen
import ./pane_screen
import ./people_screen
import ./reset_screens
import ./sign_in { SignInForm }
import ./size_card

// Approving is left to the card that shows the size, which has a claim about what it sends.
claim never uses bench.approve except [size_card.SizeCard]

// It can miss someone else's change. decisions.stet says how, and takes its place.
claim never uses calls.deciding_on

// None of these can be undone.
claim before Server.bench.mark_cut(_) { dialog.confirm returned true }
claim before Server.cutting_list.mark_all_cut(_) { dialog.confirm returned true }
claim before Server.panes.cancel(_) { dialog.confirm returned true }

// The page's settings, which an ordinary app leaves as they are.
const config = site.Config {}

// This takes a screen's place if there's no such address, or if a query that the screen awaits is
// refused.
view ErrorPage(error: CallError) at else in Narrow {
  // If a session has just ended, the layout is already offering a sign-in.
  if error.kind is :signed_out and not Server.session_ended {
    <SignInForm/>
  } else {
    <h1>{error.message}</h1>
    <a href="/">"Go to the front page"</a>
  }
}
