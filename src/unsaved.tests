// Nothing long that someone has typed is lost before they save it or throw it away.
import test_tabs { css, BrowserTab }
import server/scenarios { wait, TestClient }
import ./helpers/browser { choose }
import ./helpers/samples { one_hand_in, zoos_and_ann }
import ./helpers/school { new_class }
import ./main { play }
import ./rubrics

with scenarios, test_tabs

// Every form that keeps a textarea on the device, which is all but a student's text
// (writing.tests). `opener` is the button that shows it, if it needs one.
table LongForm    | opener: Str         | field: Str                       | submit: Str {
  hand_in         | ""                  | "Note on Style"                  | "Hand in"
  new_marks       | "Change my marks"   | "Note on Style"                  | "Save my marks"
  reminder        | ""                  | "What will you check next time?" | "Save my note"
  marking         | ""                  | "Overall comment (optional)"     | "Save marks"
  rubric          | ""                  | "Quality 1 at level 1"           | "Save the rubric"
  new_assignment  | "Set an assignment" | "Instructions"                   | "Set it"
  edit_assignment | "Edit"              | "Instructions"                   | "Save"
}

// Sets up a class, and returns whose form this is, and the address of its screen.
fn LongForm.set_up(self) -> (TestClient, Text) {
  (essay, ann) = one_hand_in([2, 2, 2, 2])
  class = essay.class
  if self is :reminder {
    essay.mark(ann, [2, 2, 2, 2])
    essay.release(ann)
  }

  match self {
    :hand_in => (ann.client, class.assign("Exams").address())
    :new_marks | :reminder => (ann.client, essay.address())
    :marking => (class.teacher, essay.marking_address(ann))
    :rubric => (class.teacher, "/classes/{class.id}/rubric/edit")
    :new_assignment => (class.teacher, "/classes/{class.id}")
    :edit_assignment => (class.teacher, essay.address())
  }
}

const typed = "Some hours of work."

fn LongForm.begin(self, tab: BrowserTab) {
  if not @opener.is_empty() { tab.click(@opener) }
  if self is :hand_in | :marking { choose(tab, [1, 1, 1, 1]) }
  if self is :hand_in { tab.type("Your work", "Exams are fair.") }
  if self is :new_assignment { tab.type("Title", "Exams") }
  tab.type(@field, typed)
  wait(5s)
}

test "each long form keeps its draft until it's saved, with a link to it and a question at sign-out" {
  set_time_limit(5m)
  play(() => {
    form = LongForm.all[each(0..LongForm.all.size)]
    (client, address) = form.set_up()
    first = client.open_tab(address)
    form.begin(first)
    first.press("escape")
    first.close()
    wait(25m)

    home = client.open_tab("/")
    expect home.count(css(".unsaved a[href='{address}']")) == 1
    home.click("Sign out")
    expect home.is_visible("Erase and sign out")
    home.close()

    tab = client.open_tab(address)
    expect tab.value(form.field) == typed
    tab.click(form.submit)
    tab.click("Sign out")
    expect tab.is_visible("Sign in")
  })
}

test "Cancel throws a draft away" {
  set_time_limit(5m)
  play(() => {
    form: LongForm = each(:new_marks, :rubric, :new_assignment, :edit_assignment)
    (client, address) = form.set_up()
    tab = client.open_tab(address)
    form.begin(tab)
    tab.click("Cancel")
    tab.visit(address)
    expect not tab.screen().contains(typed)
    tab.click("Sign out")
    expect tab.is_visible("Sign in")
  })
}

test "a rubric's draft keeps its new qualities, and is only listed once a hand-in rules them out" {
  set_time_limit(2m)
  play(() => {
    class = new_class()
    address = "/classes/{class.id}/rubric/edit"
    tab = class.teacher.open_tab(address)
    tab.click("Add a quality")
    tab.type("Quality 5", "Voice")
    tab.visit("/")
    is_in_use = each(false, true)
    if is_in_use {
      class.assign("Zoos").hand_in(class.enroll("Ann"), [1, 1, 1, 1])
    }

    tab.visit(address)
    expect tab.screen().contains("Voice")
    tab.type("Quality 1 at level 1", typed)
    tab.click("Save the rubric")
    saved = class.teacher.send(Server.rubrics.of_class(class.id))
    expect saved.qualities[0].descriptions[0] == typed
    expect saved.qualities.size == if is_in_use { 4 } else { 5 }
  })
}

test "a student can find their draft, and throw it away, when its assignment or their place has gone" {
  play(() => {
    (essay, ann) = zoos_and_ann()
    tab = ann.client.open_tab(essay.address())
    LongForm.hand_in.begin(tab)
    tab.visit("/")
    if each(true, false) { essay.delete() } else { essay.class.remove(ann) }

    wait(5s)
    tab.click(css("a[href='{essay.address()}']"))
    expect tab.screen().contains(typed)
    tab.click("Discard")
    tab.visit("/")
    expect tab.count(css("a[href='{essay.address()}']")) == 0
  })
}
