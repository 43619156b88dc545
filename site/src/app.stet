// The page. Each screen is a view with an address.
import calls { CallError }
import site
import typing
import widgets/dialog
import ../../src/unfinished
import ./layout { Layout }
import ./account_screen
import ./assignment_screen
import ./assignments_screen
import ./grades_screen
import ./home_screen
import ./judgment_screen
import ./marking_screen
import ./people_screen
import ./reset_screens
import ./rubric_editor
import ./rubric_screen
import ./students_screen
import ./unfinished_texts
import ./welcome { Welcome }

// A draft holds hidden marks, which the next person at a shared computer could dig out.
const config = site.Config { erase_unsent_at_sign_out: true }

// This one asks before it erases them.
claim never uses Server.sign_out except [layout.sign_out]

// A student is asked before their text is discarded. The saver's own views wouldn't ask.
claim before Server.unfinished.discard { dialog.confirm returned true }
claim never uses typing.Problem
claim never uses typing.Status

// This takes a screen's place if there's no such address, or if a query that the screen awaits is
// refused.
view ErrorPage(error: CallError) at else in Layout {
  // If a session has just ended, the layout is already offering a sign-in.
  if error.kind is :signed_out and not Server.session_ended {
    <Welcome/>
  } else {
    <main class="flow narrow">
      <h1>{error.message}</h1>
      <a href="/">"Go to your classes"</a>
    </main>
  }
}
