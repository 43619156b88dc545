// A student writes on the page, which keeps their unfinished text with their account.
import test_tabs { open_tab, BrowserTab }
import server/scenarios { kill, start, wait }
import ./account { sign_in_by_form, signed_in }
import ./main { play }
import ./people
import ./school { new_class, TestAssignment, TestStudent }

with scenarios, test_tabs

fn on_device(device: Str, name: Str, address: Str) -> BrowserTab {
  tab = open_tab(address, browser: device)
  sign_in_by_form(tab, name, "a-password")
  tab
}

// Ann opens Zoos on her laptop, ready to type. Before a rewrite she has handed in "My essay."
fn begin_writing(is_rewrite: Bool) -> (TestAssignment, TestStudent, BrowserTab) {
  class = new_class()
  (essay, ann) = (class.assign("Zoos"), class.enroll("Ann"))
  if is_rewrite { essay.hand_in(ann, [2, 2, 2, 2]) }
  laptop = on_device("laptop", "Ann", essay.address())
  if is_rewrite { laptop.click("Change my text") }
  (essay, ann, laptop)
}

fn end_sessions(student: TestStudent) {
  admin = signed_in("admin")
  for is_disabled in [true, false] {
    admin.send(Server.people.set_disabled(student.id, is_disabled))
  }
}

test "half an essay is still there after its sign-in has ended and the page is reloaded" {
  play(() => {
    (_, ann, laptop) = begin_writing(false)
    laptop.type("Your work", "Half an essay")
    wait(5s)
    end_sessions(ann)
    laptop.reload()
    sign_in_by_form(laptop, "Ann", "a-password")
    expect laptop.value("Your work") == "Half an essay"
  })
}

type Leaving = sign_out | close | link | session_end

test "however a student leaves a text or a rewrite, it's on another device after a restart" {
  set_time_limit(5m)
  play(() => {
    (essay, ann, laptop) = begin_writing(each(false, true))
    laptop.type("Your work", " Zoos are\n\narks. 🦓 ")
    wait(5s)
    match Leaving.all[each(0..Leaving.all.size)] {
      :sign_out => {
        laptop.click("Sign out")
        expect laptop.is_visible("Sign in")
      }
      :close => laptop.close()
      :link => laptop.click("Classes")
      :session_end => end_sessions(ann)
    }

    kill()
    start([])
    expect on_device("phone", "Ann", essay.address()).value("Your work") == " Zoos are\n\narks. 🦓 "
  })
}
