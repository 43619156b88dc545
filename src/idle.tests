// A sign-in ends after 30 minutes without use, give or take two.
import test_tabs { css, BrowserTab }
import server/scenarios { wait }
import ./account { sign_in_by_form }
import ./main { play }
import ./school { choose, one_hand_in, TestAssignment }

with scenarios, test_tabs

const comment = "Overall comment (optional)"

fn begin_marking() -> (TestAssignment, BrowserTab) {
  (essay, ann) = one_hand_in([2, 2, 2, 2])
  tab = essay.class.teacher.open_tab("{essay.address()}/{ann.id}")
  choose(tab, [4, 3, 2, 1])
  tab.type(comment, "A fine ending.")
  (essay, tab)
}

fn is_locked(tab: BrowserTab) -> Bool { tab.is_visible("Your session has ended.") }

test "a teacher who walks away is signed out, and then carries on with what they had typed" {
  set_time_limit(2m)
  play(() => {
    (essay, tab) = begin_marking()
    bo = essay.class.enroll("Bo")
    wait(20m)
    essay.hand_in(bo, [1, 1, 1, 1])
    wait(5m)
    expect tab.is_visible("My essay.") and tab.value(comment) == "A fine ending."

    wait(10m)
    expect is_locked(tab)
    for secret in ["My essay.", "A fine ending.", "Grade"] {
      expect not tab.screen().contains(secret)
    }

    expect essay.class.teacher.send(Server.account.my_name()) fails e and e.kind is :signed_out

    sign_in_by_form(tab, "Tess", "a-password")
    wait(1m)
    expect tab.value(comment) == "A fine ending." and tab.count(css("input:checked")) == 4
    expect tab.is_visible("Grade: 10 / 16")
  })
}
