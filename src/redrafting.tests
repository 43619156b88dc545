// Redrafts, through the page.
import test_tabs { css, BrowserTab }
import time
import server/scenarios { wait }
import ../share/marksheets { sheet_of }
import ./helpers/accounts { signed_in }
import ./helpers/browser { choose }
import ./helpers/samples { first_text, one_hand_in, second_text, two_results, zoos_and_ann }
import ./helpers/school { TestAssignment, TestStudent }
import ./main { play }

with scenarios, test_tabs

// ## A student's screens

test "a student finds a request, redrafts from their last text, and keeps their grade until release" {
  set_time_limit(2m)
  play(() => {
    (zoos, ann) = two_results()
    redraft = zoos.ask_to_redraft(ann)
    (home, list) = (ann.client.open_tab("/"), ann.client.open_tab("/classes/{zoos.class.id}"))
    expect home.texts(css(".badge")) == ["1 to hand in"]
    expect list.texts(css(".badge")) == ["Released: 8 / 16", "Redraft to do", "Released: 11 / 16"]

    tab = ann.client.open_tab(zoos.address())
    expect tab.value("Your work") == first_text and tab.count(css("input:checked")) == 0
    expect tab.has_text(css("#hand-in"), "its grade replaces your 8 / 16, even if it's lower.")
    tab.type("Your work", second_text)
    choose(tab, [3, 3, 3, 3])
    tab.click("Attempt 1: 8 / 16")
    expect tab.texts(css("details .work-text")) == ["Zoos are arks. They are nice."]
    expect tab.texts(css("details .gap")) == ["+2 Overrated", "+1 Overrated", "Agreed", "Agreed"]
    expect tab.is_visible("Save my note")
    tab.click("Hand in")
    expect redraft.as_seen_by(ann).text == second_text

    redraft.mark(ann, [3, 4, 3, 2])
    wait(5s)
    expect tab.has_text(css("main"), "Marked, and waiting") and not tab.is_visible("Change my text")
    tab.click("Change my marks")
    choose(tab, [2])
    tab.click("Save my marks")
    expect tab.texts(css(".chosen b")) == ["2", "3", "3", "3"] and home.count(css(".badge")) == 0
    expect list.texts(css(".badge"))[..2] == ["Released: 8 / 16", "Redraft handed in"]

    redraft.release(ann)
    wait(5s)
    expect tab.texts(css("main > .stats dt + dd")) == ["12 / 16", "11 / 16", "1 of 4"]
    expect tab.texts(css("details .stats dt + dd")) == ["8 / 16", "11 / 16", "2 of 4"]
    expect list.texts(css(".badge")) == ["Released: 12 / 16", "Released: 11 / 16"]
  })
}

test "a withdrawn redraft's text can be found and copied, and the next request starts from it" {
  set_time_limit(2m)
  play(() => {
    (zoos, ann) = two_results()
    redraft = zoos.ask_to_redraft(ann)
    tab = ann.client.open_tab(zoos.address())
    tab.type("Your work", "Zoos are prisons.")

    // With no wait, the withdrawal comes before the text's first save.
    wait(each(5s, 0s))
    zoos.class.teacher.send(redraft.withdrawing(ann))
    wait(5s)
    tab.visit("/")
    expect tab.count(css(".badge")) == 0
    tab.click("Zoos")
    expect tab.is_visible("8 / 16") and not tab.is_visible("Hand in")
    tab.click("Copy")
    expect tab.copied() == "Zoos are prisons."

    _ = zoos.ask_to_redraft(ann)
    wait(5s)
    expect tab.value("Your work") == "Zoos are prisons."
      and tab.has_text(css("main"), "as attempt 2")
  })
}

test "a third attempt starts from the second's text, can be emptied, and can be begun again" {
  play(() => {
    (zoos, ann) = two_results()
    second = zoos.ask_to_redraft(ann)
    second.finish(ann, own: [3, 3, 3, 3], given: [3, 4, 3, 2])
    _ = second.ask_to_redraft(ann)
    tab = ann.client.open_tab(zoos.address())
    expect tab.value("Your work") == "My essay."
    expect tab.texts(css("summary")) == ["Attempt 1: 8 / 16", "Attempt 2: 12 / 16"]
    tab.type("Your work", "")
    wait(5s)
    tab.reload()
    expect tab.value("Your work") == ""

    tab.click("Start again from attempt 2")
    tab.click("Discard it")
    expect tab.value("Your work") == "My essay."
    tab.type("Your work", first_text)
    wait(5s)
    expect zoos.unfinished(ann).text == first_text
  })
}

test "a redraft is late by its request's date alone" {
  play(() => {
    (zoos, ann) = two_results()
    due = each(time.parse("2027-03-05T12:00:00Z"), none)
    redraft = zoos.ask_to_redraft(ann, due: due)

    // The scene began on Monday, when Zoos was due, and that date is Friday.
    wait(72h)
    signed_in("Ann").send(redraft.handing_in([3, 3, 3, 3]))
    thursday = signed_in("Ann").open_tab(zoos.address())
    expect thursday.count(css(".badge.danger")) == 0
    expect thursday.has_text(
      css("main > header"),
      if due is none { "No due date" } else { "Due Mar 5" },
    )
    thursday.close()

    wait(48h)
    _ = signed_in("Ann").send(redraft.changing_text("Better."))
    saturday = signed_in("Ann").open_tab(zoos.address())
    saturday.click("Attempt 1: 8 / 16")
    expect saturday.is_visible("Late") == (due is not none)
    expect saturday.count(css("details .badge.danger")) == 0
  })
}

test "a student's list only calls a redraft overdue after its request's date" {
  play(() => {
    (zoos, ann) = two_results()
    (due, status) = each(
      ("2027-03-01T09:05:00Z", "Redraft overdue"),
      ("2027-03-05T12:00:00Z", "Redraft to do"),
      ("", "Redraft to do"),
    )
    _ = zoos.ask_to_redraft(ann, due: time.parse(due))
    wait(10m)
    expect ann.client.open_tab("/classes/{zoos.class.id}").texts(css(".badge"))[1] == status
  })
}

// ## A teacher's screens

test "a teacher asks one student, withdraws that and asks everyone, and each is counted once" {
  set_time_limit(2m)
  play(() => {
    (zoos, ann) = two_results()
    (teacher, bo, _) = (zoos.class.teacher, zoos.class.enroll("Bo"), zoos.class.enroll("Cy"))
    zoos.hand_in(bo, [1, 1, 1, 1])
    zoos.mark(bo, [3, 3, 3, 3])
    tab = teacher.open_tab(zoos.address())
    expect not tab.is_visible("Ask Bo to redraft") and not tab.is_visible("Ask Cy to redraft")
    tab.click("Ask Ann to redraft")
    tab.type("Due (optional)", "2027-03-05T12:00")
    tab.click("Ask")
    expect tab.texts(css(".status")) == ["Asked to redraft", "Marked", "Not handed in"]
    expect tab.texts(css(".attempt")) == ["2", "1", "1"]
    expect tab.texts(css(".grade")) == ["8 / 16", "12 / 16"]
    expect tab.texts(css(".stats dd")) == ["0", "1", "0", "1", "1", "1"]
    expect tab.has_text(css("tbody"), "Due Mar 5, 2027, 12:00")

    tab.click("Withdraw request to Ann")
    expect tab.texts(css(".attempt")) == ["1", "1", "1"]
    expect tab.texts(css(".stats dd")) == ["0", "1", "1", "1", "1"]

    tab.click("Ask everyone to redraft")
    tab.click("Ask")
    expect tab.is_visible("1 student was asked to redraft.")
      and tab.has_text(css("tbody"), "No due date")
    expect not tab.is_visible("Ask everyone to redraft")
    expect teacher.open_tab("/classes/{zoos.class.id}").texts(css(".badge"))[..3]
      == ["1 to release", "1 asked to redraft", "1 of 3 handed in"]

    wait(5m)  // Zoos itself is now past its due date.
    zoos.next_attempt().hand_in(ann, [3, 3, 3, 3])
    wait(5s)
    expect tab.texts(css(".stats dd")) == ["1", "1", "0", "1", "1"] and not tab.is_visible("Late")
    expect not tab.is_visible("Withdraw request to Ann")
    expect teacher.open_tab("/").texts(css(".badge")) == ["1 to mark"]
  })
}

test "a teacher marks each redraft afresh beside the earlier ones, and isn't offered a fourth" {
  set_time_limit(2m)
  play(() => {
    (zoos, ann) = two_results()
    tab = zoos.class.teacher.open_tab(zoos.address())
    for redraft in [zoos.next_attempt(), zoos.next_attempt().next_attempt()] {
      tab.click("Ann")
      tab.click("Ask Ann to redraft")
      tab.click("Ask")
      expect tab.is_visible("You've asked for attempt {redraft.attempt}. No due date.")
      redraft.hand_in(ann, [3, 3, 3, 3], text: second_text)
      wait(5s)
      expect tab.count(css("input:checked")) == 0 and tab.value("Note on Style") == ""

      choose(tab, if redraft.attempt == 2 { [3, 4, 3, 2] } else { [1, 2, 2, 2] })
      tab.type("Note on Style", "Plain.")
      tab.click("Attempt 1: 8 / 16")
      expect tab.texts(css("details[open] .level.by-student b")) == ["4", "3", "2", "2"]
      tab.click("Save marks")
      tab.click("Release Ann's result")
      tab.click("Release now")
    }

    expect tab.texts(css(".attempt, .status, .grade")) == ["3", "Released", "7 / 16"]
    expect not tab.screen().contains("to redraft")
    tab.click("Ann")
    expect tab.texts(css("summary")) == ["Attempt 1: 8 / 16", "Attempt 2: 12 / 16"]
    expect not tab.screen().contains("to redraft")
  })
}

// ## Results

test "both sides see which paragraphs changed, and then how the teacher's levels moved" {
  set_time_limit(2m)
  play(() => {
    (zoos, ann) = two_results()
    tab = if each(true, false) {
      ann.client.open_tab(zoos.address())
    } else {
      zoos.open_marking(ann)
    }

    second = zoos.ask_to_redraft(ann)
    second.hand_in(ann, [3, 3, 3, 3], text: second_text)
    second.mark(ann, [3, 4, 3, 2])
    wait(5s)
    expect tab.texts(css("mark")) == ["They saved the condor."] and not tab.is_visible("Unchanged")
    expect tab.texts(css("main > .desk .work-text")) == ["Zoos are arks. They saved the condor."]
    expect tab.count(css(".move")) == 0

    second.release(ann)
    wait(5s)
    expect tab.texts(css("main > .desk .gap"))
      == ["Agreed", "−1 Underrated", "Agreed", "+1 Overrated"]
    expect tab.texts(css(".move b")) == ["+1", "+2", "+1", "hasn't moved"]

    third = second.ask_to_redraft(ann)
    third.hand_in(ann, [3, 3, 3, 3], text: second_text)
    wait(5s)
    expect tab.is_visible("Unchanged") and tab.count(css("main > .desk mark")) == 0
    third.mark(ann, [1, 2, 2, 2])
    third.release(ann)
    wait(5s)
    expect tab.texts(css("main > .desk .move b")) == ["−2", "−2", "−1", "hasn't moved"]
    tab.click("Attempt 2: 12 / 16")
    expect tab.texts(css("details mark")) == ["They saved the condor."]
    expect tab.texts(css("details .move b")) == ["+1", "+2", "+1", "hasn't moved"]
  })
}

fn expect_grades(tab: BrowserTab, percent: Int, zoos: Int, label: [Text]) {
  wait(5s)
  expect tab.texts(css("tbody :is(a, b)")) == ["{percent}%", "11 / 16", "{zoos} / 16"]
  expect tab.texts(css("tbody small")) == label
  tab.click("Download as CSV")
  expect tab.downloads().last() is some(file)
    and file.text().lines() == [
      "Student,Email,Overall %,Exams (out of 16),Zoos (out of 16)",
      "Ann,\"ann@example.com\",\"{percent}\",\"11\",\"{zoos}\"",
    ]
}

test "Grades and its download count the latest released attempt once, even if it's lower" {
  set_time_limit(2m)
  play(() => {
    (zoos, ann) = two_results()
    tab = zoos.class.teacher.open_tab("/classes/{zoos.class.id}/grades")
    second = zoos.ask_to_redraft(ann)
    second.hand_in(ann, [3, 3, 3, 3])
    second.mark(ann, [3, 4, 3, 2])
    expect_grades(tab, 59, 8, [])
    second.release(ann)
    third = second.ask_to_redraft(ann)
    expect_grades(tab, 72, 12, ["Redraft (attempt 2)"])
    third.finish(ann, own: [4, 4, 4, 4], given: [1, 2, 2, 2])
    expect_grades(tab, 56, 7, ["Redraft (attempt 3)"])
  })
}

test "Judgment and its reminder use first attempts only, and Judgment says so" {
  set_time_limit(2m)
  play(() => {
    (zoos, ann) = two_results()
    second = zoos.ask_to_redraft(ann)
    second.finish(ann, own: [3, 3, 3, 3], given: [3, 4, 3, 2])
    (teacher, address) = (zoos.class.teacher, "/classes/{zoos.class.id}/judgment")
    for tab in [
      ann.client.open_tab(address),
      teacher.open_tab(address),
      teacher.open_tab("{address}/{ann.id}"),
    ] {
      expect tab.texts(css(".tendency .value")) == ["+1", "+0.5", "0", "0"]
      expect tab.texts(css(".figures dd")) == ["2", "6 of 8", "0.4"]
      expect tab.has_text(css("main > header"), "first attempts only")
    }

    _ = second.ask_to_redraft(ann)
    expect ann.client.open_tab(zoos.address())
      .is_visible("You tend to overrate Argument and Evidence.")
  })
}

// ## Pages that are out of date

// On other devices, attempt 1 is released, and attempt 2 gets just the same marks.
fn move_on(zoos: TestAssignment, ann: TestStudent) -> TestAssignment {
  zoos.release(ann)
  redraft = zoos.ask_to_redraft(ann)
  redraft.hand_in(ann, [4, 3, 2, 2])
  redraft.mark(ann, [2, 2, 2, 2])
  redraft
}

fn expect_marks_unchanged(zoos: TestAssignment, ann: TestStudent) {
  for it in [zoos, zoos.next_attempt()] {
    expect it.as_seen_by(ann).self_marks == sheet_of([4, 3, 2, 2])
    expect it.as_teacher_sees(ann).feedback?.sheet == sheet_of([2, 2, 2, 2])
  }

  expect zoos.next_attempt().as_seen_by(ann).stage is :marked
}

table OldPage   | button: Str {
  release       | "Release now"
  teacher_marks | "Save marks"
  own_marks     | "Save my marks"
}

// Does all but press the last button.
fn OldPage.begin(self, zoos: TestAssignment, ann: TestStudent) -> BrowserTab {
  client = if self is :own_marks { ann.client } else { zoos.class.teacher }
  tab = client.open_tab(zoos.address())
  tab.click(match self {
    :release => "Release Ann's result"
    :teacher_marks => "Ann"
    :own_marks => "Change my marks"
  })

  if self is not :release {
    choose(tab, [1, 1, 1, 1])
    tab.type("Note on Style", "For attempt 1.")
  }

  tab
}

test "a page that was offline since attempt 1 neither marks nor releases attempt 2" {
  set_time_limit(5m)
  play(() => {
    (zoos, ann) = one_hand_in([4, 3, 2, 2])
    zoos.mark(ann, [2, 2, 2, 2])
    page = OldPage.all[each(0..OldPage.all.size)]
    tab = page.begin(zoos, ann)
    tab.set_network(:offline)
    _ = move_on(zoos, ann)

    is_pressed_offline = each(true, false)
    if is_pressed_offline { tab.click(page.button) }
    tab.set_network(:ok)
    wait(35s)
    if not is_pressed_offline and page is not :own_marks { tab.click(page.button) }
    expect not tab.is_visible("Save my marks")
    expect_marks_unchanged(zoos, ann)
  })
}

test "marks that were left on a device for attempt 1 are listed, and not filled in for attempt 2" {
  set_time_limit(2m)
  play(() => {
    (zoos, ann) = one_hand_in([4, 3, 2, 2])
    zoos.mark(ann, [2, 2, 2, 2])
    page: OldPage = each(:teacher_marks, :own_marks)
    tab = page.begin(zoos, ann)
    address = tab.address()
    tab.visit("/")
    _ = move_on(zoos, ann)

    tab.visit(address)
    expect tab.has_text(css(".leftovers"), "For attempt 1.")
    if page is :own_marks { tab.click("Change my marks") }
    expect tab.value("Note on Style") == "" and not tab.is_visible("Continue here")
    tab.click(page.button)
    expect_marks_unchanged(zoos, ann)
  })
}

test "nor is a form of first marks that was left open, or left in a closed page" {
  set_time_limit(2m)
  play(() => {
    (zoos, ann) = zoos_and_ann()
    (is_teachers, is_closed) = (each(false, true), each(false, true))
    if is_teachers { zoos.hand_in(ann, [4, 3, 2, 2]) }
    (client, address) = if is_teachers {
      (zoos.class.teacher, zoos.marking_address(ann))
    } else {
      (ann.client, zoos.address())
    }

    var tab = client.open_tab(address)
    choose(tab, [1, 1, 1, 1])
    tab.type("Note on Style", "For attempt 1.")
    wait(5s)
    if is_closed { tab.close() } else { tab.set_network(:offline) }

    if not is_teachers { zoos.hand_in(ann, [4, 3, 2, 2]) }
    zoos.mark(ann, [2, 2, 2, 2])
    zoos.release(ann)
    redraft = zoos.ask_to_redraft(ann)
    if is_teachers { redraft.hand_in(ann, [4, 3, 2, 2]) }
    if is_closed { tab = client.open_tab(address) } else { tab.set_network(:ok) }
    wait(35s)
    expect tab.count(css("input:checked")) == 0 and tab.value("Note on Style") == ""
    expect tab.has_text(css(".leftovers"), "For attempt 1.")
  })
}
