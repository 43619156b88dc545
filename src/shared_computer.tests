// Schools share computers, and an unsaved form can hold what the next person mustn't see.
import test_tabs { css, open_tab, BrowserTab }
import server/scenarios { anonymous, checkpoint, wait }
import ./helpers/accounts { end_sessions, mailed_code, sign_in_by_form }
import ./helpers/browser { choose, is_stored, may_be_stored }
import ./helpers/samples { one_hand_in, zoos_and_ann }
import ./main { play }
import ./reset

with scenarios, test_tabs

const secret = "Nobody else may read this."

fn sit_down(tab: BrowserTab, name: Str, address: Str) {
  sign_in_by_form(tab, name, "a-password")
  tab.visit(address)
}

fn draft_secret_marks(tab: BrowserTab) {
  choose(tab, [4, 3, 2, 1])
  tab.type("Note on Style", secret)
  wait(5s)
  expect is_stored(tab, secret)
}

fn expect_no_trace(tab: BrowserTab) {
  expect not tab.screen().contains(secret) and tab.count(css("input:checked")) == 0
  expect not may_be_stored(tab, secret)
}

fn sign_out_and_erase(tab: BrowserTab) {
  tab.click("Sign out")
  tab.click("Erase and sign out")
}

test "a student's draft of their marks leaves the computer when they sign out" {
  set_time_limit(2m)
  play(() => {
    (essay, _) = zoos_and_ann()
    _ = essay.class.enroll("Bo")
    tab = open_tab("/")
    sit_down(tab, "Ann", essay.address())
    draft_secret_marks(tab)
    sign_out_and_erase(tab)
    tab.back()
    expect_no_trace(tab)

    for name in ["Tess", "Bo", "Ann"] {
      sit_down(tab, name, essay.address())
      expect_no_trace(tab)
      tab.click("Sign out")
    }
  })
}

test "a teacher's draft of their marks does too, even if they sign out from another tab" {
  set_time_limit(2m)
  play(() => {
    (essay, ann) = one_hand_in([2, 2, 2, 2])
    (tab, address) = (open_tab("/"), essay.marking_address(ann))
    sit_down(tab, "Tess", address)
    draft_secret_marks(tab)
    sign_out_and_erase(if each(false, true) { open_tab("/") } else { tab })
    wait(5s)
    expect_no_trace(tab)

    for name in ["Ann", "Tess"] {
      sit_down(tab, name, address)
      expect_no_trace(tab)
      tab.visit(essay.address())
      expect_no_trace(tab)
      tab.click("Sign out")
    }
  })
}

test "so does an unsaved change to a student's marks, or to their note to themselves" {
  set_time_limit(2m)
  play(() => {
    (essay, ann) = one_hand_in([2, 2, 2, 2])
    essay.mark(ann, [2, 2, 2, 2])
    is_released = each(false, true)
    if is_released { essay.release(ann) }
    tab = open_tab("/")
    sit_down(tab, "Ann", essay.address())
    if is_released {
      tab.type("What will you check next time?", secret)
    } else {
      tab.click("Change my marks")
      tab.type("Note on Style", secret)
    }

    tab.reload()
    expect tab.screen().contains(secret)
    sign_out_and_erase(tab)
    for name in ["Tess", "Ann"] {
      sit_down(tab, name, essay.address())
      expect_no_trace(tab)
      tab.click("Sign out")
    }
  })
}

test "if a session just ends, its draft is hidden, and goes when someone else signs in" {
  set_time_limit(2m)
  play(() => {
    (essay, ann) = zoos_and_ann()
    _ = essay.class.enroll("Bo")
    tab = open_tab("/")
    sit_down(tab, "Ann", essay.address())
    draft_secret_marks(tab)
    end_sessions(ann.id)
    wait(1m)
    expect tab.is_visible("Your session has ended.") and not tab.screen().contains(secret)
    expect not open_tab(essay.address()).screen().contains(secret)
    for name in ["Bo", "Ann"] {
      sit_down(tab, name, essay.address())
      expect_no_trace(tab)
      tab.click("Sign out")
    }
  })
}

test "signing out asks first while there's a draft to lose, and not once it's handed in" {
  play(() => {
    (essay, ann) = zoos_and_ann()
    tab = ann.client.open_tab(essay.address())
    tab.type("Your work", "Zoos are arks.")
    draft_secret_marks(tab)
    tab.visit("/")
    tab.click("Sign out")
    tab.click("Cancel")
    tab.visit(essay.address())
    tab.click("Hand in")
    expect essay.as_seen_by(ann).text == "Zoos are arks."

    tab.click("Sign out")
    expect tab.is_visible("Sign in")
  })
}

test "choosing a password by a link asks too, before it signs out whoever has a draft" {
  play(() => {
    (essay, ann) = zoos_and_ann()
    tab = ann.client.open_tab(essay.address())
    draft_secret_marks(tab)

    since = checkpoint()
    anonymous().send(Server.reset.send_link("tess@example.com"))
    tab.visit("/reset#{mailed_code("Tess", since)}")
    expect tab.has_text(css("main"), "There's unsaved work on this computer.")
    tab.type("Password", "another-password")
    tab.click("Set password")
    tab.click("Sign in with it")
    tab.click("Cancel")
    tab.visit(essay.address())
    expect tab.value("Note on Style") == secret
  })
}
