// A teacher's list for an assignment: each student's status, grade and figures, and their order.
import test_tabs { css, BrowserTab }
import time
import server/scenarios { wait }
import ./helpers/browser { listed_names, listed_rows }
import ./helpers/samples { four_results, four_results_listed, one_result, zoos_and_ann }
import ./helpers/school { new_class }
import ./main { play }

with scenarios, test_tabs

fn expect_far_off(tab: BrowserTab, count: Int) {
  expect tab.texts(css(".stats div", showing: "Far off")) == ["Far off {count}"]
  expect tab.count(css("tbody tr", showing: "Far off")) == count
}

test "each released row has what its student gave themselves, their miss, and any label" {
  play(() => {
    (zoos, _) = four_results()
    tab = zoos.class.teacher.open_tab(zoos.address())
    expect listed_rows(tab) == four_results_listed
    expect tab.texts(css(".stats div"))
      == ["To mark 0", "Marked 0", "Released 4", "Not handed in 1", "Far off 2"]
  })
}

test "either figure sorts either way, with ties by name and rows without one last" {
  play(() => {
    (zoos, _) = four_results()
    tab = zoos.class.teacher.open_tab(zoos.address())
    for (heading, smallest_first, largest_first) in [
      ("Average miss", "Cy Ann Bo Di Ed", "Di Bo Ann Cy Ed"),
      ("Gave themselves", "Di Ann Cy Bo Ed", "Bo Ann Cy Di Ed"),
    ] {
      tab.click(heading)
      expect listed_names(tab) == smallest_first
      tab.click(heading)
      expect listed_names(tab) == largest_first
    }

    tab.reload()
    expect listed_names(tab) == "Ann Bo Cy Di Ed"
  })
}

test "Status sorts by what needs attention, and Grade by each row's, whichever attempt gave it" {
  play(() => {
    (zoos, ann) = one_result()
    _ = zoos.ask_to_redraft(ann)
    (_, cy) = (zoos.class.enroll("Bo"), zoos.class.enroll("Cy"))
    (di, ed) = (zoos.class.enroll("Di"), zoos.class.enroll("Ed"))
    zoos.finish(cy, own: [3, 3, 3, 3], given: [3, 3, 3, 3])
    for student in [di, ed] { zoos.hand_in(student, [1, 1, 1, 1]) }
    zoos.mark(di, [1, 1, 1, 1])

    tab = zoos.class.teacher.open_tab(zoos.address())
    tab.click("Status")
    expect listed_names(tab) == "Ed Di Cy Bo Ann"
    tab.click("Grade")
    expect listed_names(tab) == "Di Ann Cy Bo Ed"
    expect tab.texts(css(".grade, .grade + small"))
      == ["4 / 16", "8 / 16", "for attempt 1", "12 / 16"]
  })
}

test "ties go by name as the list opens, and marks that are hidden don't move a row" {
  play(() => {
    class = new_class()
    zoos = class.assign("Zoos")
    for name in ["Zed", "dee", "Bo"] {
      zoos.finish(class.enroll(name), own: [3, 3, 3, 3], given: [2, 2, 2, 2])
    }

    (_, cy, _) = (class.enroll("Eve"), class.enroll("Cy"), class.enroll("al"))
    zoos.hand_in(cy, [4, 4, 4, 4])
    zoos.mark(cy, [1, 1, 1, 1])
    tab = class.teacher.open_tab(zoos.address())
    expect listed_names(tab) == "al Bo Cy dee Eve Zed"
    for heading in ["Average miss", "Average miss", "Gave themselves", "Gave themselves"] {
      tab.click(heading)
      expect listed_names(tab) == "Bo dee Zed al Cy Eve"
    }
  })
}

test "a row's figures and label stay with its grade through a redraft, with no reload" {
  set_time_limit(2m)
  play(() => {
    (zoos, students) = four_results()
    (ann, tab) = (students[0], zoos.class.teacher.open_tab(zoos.address()))
    standing = "Ann, 8 / 16, for attempt 1, 11 / 16, 0.8, Far off"
    redraft = zoos.ask_to_redraft(ann, due: time.parse("2027-03-05T12:00:00Z"))
    wait(5s)
    expect listed_rows(tab)[0] == standing
    expect_far_off(tab, 2)

    redraft.hand_in(ann, [3, 3, 3, 3])
    wait(5s)
    expect listed_rows(tab)[0] == standing and tab.texts(css(".status"))[0] == "To mark"
    expect_far_off(tab, 2)

    // Attempt 1's figures don't go with this grade, and attempt 2's are still hidden.
    redraft.mark(ann, [3, 4, 3, 2])
    wait(5s)
    expect listed_rows(tab)[0] == "Ann, 12 / 16"
    expect_far_off(tab, 1)

    redraft.release(ann)
    wait(5s)
    expect listed_rows(tab)[0] == "Ann, 12 / 16, 12 / 16, 0.5"
    expect_far_off(tab, 1)

    _ = redraft.ask_to_redraft(ann)
    wait(5s)
    expect listed_rows(tab)[0] == "Ann, 12 / 16, for attempt 2, 12 / 16, 0.5"

    tab.visit("/classes/{zoos.class.id}/judgment/{ann.id}")
    expect tab.texts(css(".figures div", showing: "Average miss"))
      == ["Average miss, in levels 0.8"]
  })
}

test "work that's marked has no figure or label, and isn't counted, until it's released" {
  play(() => {
    (zoos, students) = four_results()
    zoos.hand_in(students[4], [4, 4, 4, 4])
    zoos.mark(students[4], [1, 1, 1, 2])
    tab = zoos.class.teacher.open_tab(zoos.address())
    expect listed_rows(tab)[4] == "Ed, 5 / 16"
    expect_far_off(tab, 2)

    tab.click("Release Ed's result")
    tab.click("Release now")
    expect listed_rows(tab)[4] == "Ed, 5 / 16, 16 / 16, 2.8, Far off"
    expect_far_off(tab, 3)
  })
}

test "a removed student leaves the count until they're let back in, and a new assignment has 0" {
  play(() => {
    (zoos, students) = four_results()
    (class, di) = (zoos.class, students[3])
    tab = class.teacher.open_tab(zoos.address())
    class.remove(di)
    wait(5s)
    expect listed_rows(tab) == four_results_listed.filter(row => not row.starts_with("Di"))
    expect_far_off(tab, 1)

    class.let_back_in(di)
    wait(5s)
    expect listed_rows(tab) == four_results_listed
    expect_far_off(tab, 2)

    tab.visit(class.assign("Exams").address())
    expect listed_rows(tab) == ["Ann", "Bo", "Cy", "Di", "Ed"]
    expect_far_off(tab, 0)
  })
}

test "a teacher sees whose work was late" {
  play(() => {
    (essay, ann) = zoos_and_ann(due: time.parse("2027-03-01T09:20:00Z"))
    essay.hand_in(ann, [1, 1, 1, 1])
    wait(20m)
    essay.hand_in(essay.class.enroll("Bo"), [1, 1, 1, 1])
    expect essay.class.teacher.open_tab(essay.address()).texts(css("tr:has(.badge) a")) == ["Bo"]
  })
}
