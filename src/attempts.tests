// A save or a release that was meant for one attempt never lands on another.
import test_tabs { css, BrowserTab }
import server/scenarios { wait }
import ../share/marksheets { sheet_of }
import ./helpers/browser { choose }
import ./helpers/samples { one_hand_in, zoos_and_ann }
import ./helpers/school { TestAssignment, TestStudent }
import ./main { play }

with scenarios

test "calls that were meant for attempt 1 don't land on an attempt 2 that looks just the same" {
  play(() => {
    (zoos, ann) = one_hand_in([4, 3, 2, 2])
    zoos.mark(ann, [2, 2, 2, 2])
    (teacher, releasing, marking) =
      (zoos.class.teacher, zoos.releasing([ann]), zoos.marking(ann, [1, 1, 1, 1]))
    zoos.release(ann)
    redraft = zoos.ask_to_redraft(ann)
    expect zoos.hand_in(ann, [1, 1, 1, 1]) fails e and e.message.contains("already handed")
    redraft.hand_in(ann, [4, 3, 2, 2])
    expect ann.client.send(zoos.changing_text("Better.")) fails e and e.kind is :invalid
    redraft.mark(ann, [2, 2, 2, 2])

    before = [zoos, redraft].map(it => (it.as_seen_by(ann), it.as_teacher_sees(ann)))
    wait(1m)
    teacher.send(releasing)
    expect teacher.send(marking) fails e and e.message.contains("marks are fixed")
    expect ann.client.send(zoos.changing_marks([4, 3, 2, 2], [1, 1, 1, 1])) fails e
      and e.message.contains("marks are fixed")
    expect [zoos, redraft].map(it => (it.as_seen_by(ann), it.as_teacher_sees(ann))) == before
    expect redraft.as_seen_by(ann).stage is :marked
  })
}

// ## Pages that are out of date

// On other devices, attempt 1 is released, and attempt 2 gets just the same marks.
fn move_on(zoos: TestAssignment, ann: TestStudent) -> TestAssignment {
  zoos.release(ann)
  redraft = zoos.ask_to_redraft(ann)
  redraft.hand_in(ann, [4, 3, 2, 2])
  redraft.mark(ann, [2, 2, 2, 2])
  redraft
}

fn expect_marks_unchanged(zoos: TestAssignment, ann: TestStudent) {
  for it in [zoos, zoos.next_attempt()] {
    expect it.as_seen_by(ann).self_marks == sheet_of([4, 3, 2, 2])
    expect it.as_teacher_sees(ann).feedback?.sheet == sheet_of([2, 2, 2, 2])
  }

  expect zoos.next_attempt().as_seen_by(ann).stage is :marked
}

table OldPage   | button: Str {
  release       | "Release now"
  teacher_marks | "Save marks"
  own_marks     | "Save my marks"
}

// Does all but press the last button.
fn OldPage.begin(self, zoos: TestAssignment, ann: TestStudent) -> BrowserTab {
  client = if self is :own_marks { ann.client } else { zoos.class.teacher }
  tab = client.open_tab(zoos.address())
  tab.click(match self {
    :release => "Release Ann's result"
    :teacher_marks => "Ann"
    :own_marks => "Change my marks"
  })

  if self is not :release {
    choose(tab, [1, 1, 1, 1])
    tab.type("Note on Style", "For attempt 1.")
  }

  tab
}

test "a page that was offline since attempt 1 neither marks nor releases attempt 2" with test_tabs {
  set_time_limit(5m)
  play(() => {
    (zoos, ann) = one_hand_in([4, 3, 2, 2])
    zoos.mark(ann, [2, 2, 2, 2])
    page = OldPage.all[each(0..OldPage.all.size)]
    tab = page.begin(zoos, ann)
    tab.set_network(:offline)
    _ = move_on(zoos, ann)

    is_pressed_offline = each(true, false)
    if is_pressed_offline { tab.click(page.button) }
    tab.set_network(:ok)
    wait(35s)
    if not is_pressed_offline and page is not :own_marks { tab.click(page.button) }
    expect not tab.is_visible("Save my marks")
    expect_marks_unchanged(zoos, ann)
  })
}

test "marks that were left on a device for attempt 1 are listed, and not filled in for attempt 2"
    with test_tabs {
  set_time_limit(2m)
  play(() => {
    (zoos, ann) = one_hand_in([4, 3, 2, 2])
    zoos.mark(ann, [2, 2, 2, 2])
    page: OldPage = each(:teacher_marks, :own_marks)
    tab = page.begin(zoos, ann)
    address = tab.address()
    tab.visit("/")
    _ = move_on(zoos, ann)

    tab.visit(address)
    expect tab.has_text(css(".leftovers"), "For attempt 1.")
    if page is :own_marks { tab.click("Change my marks") }
    expect tab.value("Note on Style") == "" and not tab.is_visible("Continue here")
    tab.click(page.button)
    expect_marks_unchanged(zoos, ann)
  })
}

test "nor is a form of first marks that was left open, or left in a closed page" with test_tabs {
  set_time_limit(2m)
  play(() => {
    (zoos, ann) = zoos_and_ann()
    (is_teachers, is_closed) = (each(false, true), each(false, true))
    if is_teachers { zoos.hand_in(ann, [4, 3, 2, 2]) }
    (client, address) = if is_teachers {
      (zoos.class.teacher, zoos.marking_address(ann))
    } else {
      (ann.client, zoos.address())
    }

    var tab = client.open_tab(address)
    choose(tab, [1, 1, 1, 1])
    tab.type("Note on Style", "For attempt 1.")
    wait(5s)
    if is_closed { tab.close() } else { tab.set_network(:offline) }

    if not is_teachers { zoos.hand_in(ann, [4, 3, 2, 2]) }
    zoos.mark(ann, [2, 2, 2, 2])
    zoos.release(ann)
    redraft = zoos.ask_to_redraft(ann)
    if is_teachers { redraft.hand_in(ann, [4, 3, 2, 2]) }
    if is_closed { tab = client.open_tab(address) } else { tab.set_network(:ok) }
    wait(35s)
    expect tab.count(css("input:checked")) == 0 and tab.value("Note on Style") == ""
    expect tab.has_text(css(".leftovers"), "For attempt 1.")
  })
}
