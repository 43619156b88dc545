// A sign-in ends after 30 minutes without use, give or take two.
import test_tabs { css, open_tab, BrowserTab }
import server/scenarios { kill, start, wait }
import ./account
import ./helpers/accounts { sign_in_by_form, signed_in }
import ./helpers/browser { choose }
import ./helpers/samples { one_hand_in }
import ./helpers/school { TestAssignment }
import ./main { play }
import ./roster
import ./unfinished

with scenarios, test_tabs

const comment = "Overall comment (optional)"

fn begin_marking() -> (TestAssignment, BrowserTab) {
  (essay, ann) = one_hand_in([2, 2, 2, 2])
  tab = essay.open_marking(ann)
  choose(tab, [4, 3, 2, 1])
  tab.type(comment, "A fine ending.")
  (essay, tab)
}

fn is_locked(tab: BrowserTab) -> Bool { tab.is_visible("Your session has ended.") }

test "a teacher who walks away is signed out, and then carries on with what they had typed" {
  set_time_limit(2m)
  play(() => {
    (essay, tab) = begin_marking()
    bo = essay.class.enroll("Bo")
    wait(20m)
    essay.hand_in(bo, [1, 1, 1, 1])
    wait(5m)
    expect tab.is_visible("My essay.") and tab.value(comment) == "A fine ending."

    wait(10m)
    expect is_locked(tab)
    for secret in ["My essay.", "A fine ending.", "Grade"] {
      expect not tab.screen().contains(secret)
    }

    expect essay.class.teacher.send(Server.account.my_name()) fails e and e.kind is :signed_out

    sign_in_by_form(tab, "Tess", "a-password")
    wait(1m)
    expect tab.value(comment) == "A fine ending." and tab.count(css("input:checked")) == 4
    expect tab.is_visible("Grade: 10 / 16")
  })
}

test "a page whose sign-in has ended names the app, and says what each choice does" {
  set_time_limit(2m)
  play(() => {
    (_, tab) = begin_marking()
    wait(32m)
    expect is_locked(tab) and tab.is_visible("Mark Yourself First") and tab.is_focused("Email")
    expect tab.screen().contains("Sign in here to bring back your page and what you had typed.")
    expect tab.screen().contains("Leaving clears this page")
      and not tab.screen().contains("visitor")

    tab.click("Leave for the welcome page")
    expect tab.is_visible("How good was it, really?") and tab.count(css("textarea")) == 0
    expect not is_locked(tab) and not tab.screen().contains("A fine ending.")
  })
}

// None of these is use, though some make the page call the server.
type Meanwhile = nothing | hidden | closed | offline | offline_briefly | server_restart

test "whatever else happens to an unused page, it's hidden and its sign-in ends on time" {
  set_time_limit(5m)
  play(() => {
    (essay, tab) = begin_marking()
    meanwhile = Meanwhile.all[each(0..Meanwhile.all.size)]
    wait(20m)
    match meanwhile {
      :nothing => {}
      :hidden => tab.hide()
      :closed => tab.close()
      :offline | :offline_briefly => tab.set_network(:offline)
      :server_restart => kill()
    }

    wait(1m)
    if meanwhile is :offline_briefly { tab.set_network(:ok) }
    if meanwhile is :server_restart { start([]) }
    wait(7m)
    expect meanwhile is :closed or tab.is_visible("My essay.")
    wait(4m)
    expect meanwhile is :closed or (is_locked(tab) and not tab.screen().contains("My essay."))
    expect essay.class.teacher.send(Server.account.my_name()) fails e and e.kind is :signed_out
    if meanwhile is :closed { return }

    if meanwhile is :offline { tab.set_network(:ok) }
    if meanwhile is :hidden { tab.show() }
    sign_in_by_form(tab, "Tess", "a-password")
    wait(1m)
    expect tab.is_visible("My essay.") and tab.value(comment) == "A fine ending."
  })
}

test "so is a screen that polls, one with a dialog open, and one that only lists a draft" {
  set_time_limit(10m)
  play(() => {
    (essay, tab) = begin_marking()
    class = essay.class
    match each("students", "dialog", "refusal") {
      "students" => tab.click("Students")
      "dialog" => {
        tab.visit(essay.address())
        tab.click("Edit")
        tab.type("Instructions", "A fine ending.")
      }
      else => {
        ann = class.teacher.send(Server.roster.students(class.id))[0]
        class.teacher.send(Server.roster.set_removed(class.id, ann.id, true))
      }
    }

    secrets = ["ann@example.com", "A fine ending."]
    wait(28m)
    expect secrets.any(it => tab.screen().contains(it))
    wait(4m)
    expect is_locked(tab) and not secrets.any(it => tab.screen().contains(it))
    expect class.teacher.send(Server.account.my_name()) fails e and e.kind is :signed_out
    sign_in_by_form(tab, "Tess", "a-password")
    wait(1m)
    expect secrets.any(it => tab.screen().contains(it))
  })
}

type Use = typing | clicking | clicking_in_another_tab

test "typing or clicking keeps a sign-in for two hours, though nothing is saved" {
  set_time_limit(10m)
  play(() => {
    (essay, tab) = begin_marking()
    (use, pause) = each((Use.typing, 10m), (Use.clicking, 28m), (Use.clicking_in_another_tab, 28m))
    used = if use is :clicking_in_another_tab { essay.class.teacher.open_tab("/") } else { tab }
    for count in 1..=2h.ms().ceil_div(pause.ms()) {
      wait(pause)
      if use is :typing { used.type(comment, "word ".repeat(count)) } else { used.click(css("h1")) }
    }

    expect not is_locked(tab)
    tab.click("Save marks")
    expect tab.is_visible("10 / 16")
  })
}

test "a text that was typed offline is saved once its author has signed in again" {
  set_time_limit(2m)
  play(() => {
    (essay, ann) = one_hand_in([2, 2, 2, 2])
    tab = ann.client.open_tab(essay.address())
    tab.click("Change my text")
    tab.set_network(:offline)
    tab.type("Your work", "Second.")
    wait(1m)
    expect tab.screen().contains("couldn't be brought up to date")
    wait(34m)
    expect not tab.screen().contains("couldn't be brought up to date")  // Notices are hidden too.
    tab.set_network(:ok)
    wait(10s)
    expect is_locked(tab) and not tab.screen().contains("Second.")
    sign_in_by_form(tab, "Ann", "a-password")
    wait(5s)
    expect signed_in("Ann").send(Server.unfinished.mine(essay.class.id, essay.id)).saved.text
      == "Second."
  })
}

test "a visitor's page is never hidden" {
  play(() => {
    tab = open_tab("/")
    wait(35m)
    expect tab.is_visible("How good was it, really?") and not is_locked(tab)
  })
}

test "ending a sign-in leaves that person's others, and nobody can end someone else's" {
  play(() => {
    (essay, ann) = one_hand_in([2, 2, 2, 2])
    id = ann.client.send(Server.account.session_id()) else panic("she's signed in")
    essay.class.teacher.send(Server.account.end_session(id))
    at_home = signed_in("Ann")
    ann.client.send(Server.account.end_session(id))
    expect ann.client.send(Server.account.my_name()) fails e and e.kind is :signed_out
    expect at_home.send(Server.account.my_name()) == "Ann"
  })
}
