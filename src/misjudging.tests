// Who misjudged their work, in a teacher's list for an assignment.
import calls { Edit }
import test_tabs { css, BrowserTab }
import time
import server/scenarios { wait }
import ./account
import ./helpers/accounts { invited }
import ./helpers/samples { four_results }
import ./helpers/school { new_class }
import ./main { play }
import ./marking
import ./state

with scenarios, test_tabs

fn names(tab: BrowserTab) -> Text { tab.texts(css(".person > :last-child")).join(" ") }

// Each row's name, grade, figures and label.
fn rows(tab: BrowserTab) -> List<Text> {
  parts = ".person > :last-child, .grade, .grade + small, .own-points, .miss, .far-off"
  List.filled_by(tab.count(css(".person")), i => {
    tab.texts(css("tbody tr:nth-child({i + 1} of :has(.person)) :is({parts})")).join(", ")
  })
}

const first_rows: List<Text> = [
  "Ann, 8 / 16, 11 / 16, 0.8, Far off",
  "Bo, 12 / 16, 12 / 16, 1",
  "Cy, 11 / 16, 11 / 16, 0",
  "Di, 13 / 16, 8 / 16, 1.3, Far off",
  "Ed",
]

fn expect_far_off(tab: BrowserTab, count: Int) {
  expect tab.texts(css(".stats div", showing: "Far off")) == ["Far off {count}"]
  expect tab.count(css("tbody tr", showing: "Far off")) == count
}

test "each released row has what its student gave themselves, their miss, and any label" {
  play(() => {
    (zoos, _) = four_results()
    tab = zoos.class.teacher.open_tab(zoos.address())
    expect rows(tab) == first_rows
    expect tab.texts(css(".stats div"))
      == ["To mark 0", "Marked 0", "Released 4", "Not handed in 1", "Far off 2"]
  })
}

test "either figure sorts either way, with ties by name and rows without one last" {
  play(() => {
    (zoos, _) = four_results()
    tab = zoos.class.teacher.open_tab(zoos.address())
    for (heading, smallest_first, largest_first) in [
      ("Average miss", "Cy Ann Bo Di Ed", "Di Bo Ann Cy Ed"),
      ("Gave themselves", "Di Ann Cy Bo Ed", "Bo Ann Cy Di Ed"),
    ] {
      tab.click(heading)
      expect names(tab) == smallest_first
      tab.click(heading)
      expect names(tab) == largest_first
    }

    tab.reload()
    expect names(tab) == "Ann Bo Cy Di Ed"
  })
}

test "ties go by name as the list opens, and marks that are hidden don't move a row" {
  play(() => {
    class = new_class()
    zoos = class.assign("Zoos")
    for name in ["Zed", "dee", "Bo"] {
      zoos.finish(class.enroll(name), own: [3, 3, 3, 3], given: [2, 2, 2, 2])
    }

    (_, cy, _) = (class.enroll("Eve"), class.enroll("Cy"), class.enroll("al"))
    zoos.hand_in(cy, [4, 4, 4, 4])
    zoos.mark(cy, [1, 1, 1, 1])
    tab = class.teacher.open_tab(zoos.address())
    expect names(tab) == "al Bo Cy dee Eve Zed"
    for heading in ["Average miss", "Average miss", "Gave themselves", "Gave themselves"] {
      tab.click(heading)
      expect names(tab) == "Bo dee Zed al Cy Eve"
    }
  })
}

test "a row's figures and label stay with its grade through a redraft, with no reload" {
  set_time_limit(2m)
  play(() => {
    (zoos, students) = four_results()
    (ann, tab) = (students[0], zoos.class.teacher.open_tab(zoos.address()))
    standing = "Ann, 8 / 16, for attempt 1, 11 / 16, 0.8, Far off"
    redraft = zoos.ask_to_redraft(ann, due: time.parse("2027-03-05T12:00:00Z"))
    wait(5s)
    expect rows(tab)[0] == standing
    expect_far_off(tab, 2)

    redraft.hand_in(ann, [3, 3, 3, 3])
    wait(5s)
    expect rows(tab)[0] == standing and tab.texts(css(".status"))[0] == "To mark"
    expect_far_off(tab, 2)

    // Attempt 1's figures don't go with this grade, and attempt 2's are still hidden.
    redraft.mark(ann, [3, 4, 3, 2])
    wait(5s)
    expect rows(tab)[0] == "Ann, 12 / 16"
    expect_far_off(tab, 1)

    redraft.release(ann)
    wait(5s)
    expect rows(tab)[0] == "Ann, 12 / 16, 12 / 16, 0.5"
    expect_far_off(tab, 1)

    _ = redraft.ask_to_redraft(ann)
    wait(5s)
    expect rows(tab)[0] == "Ann, 12 / 16, for attempt 2, 12 / 16, 0.5"

    tab.visit("/classes/{zoos.class.id}/judgment/{ann.id}")
    expect tab.texts(css(".figures div", showing: "Average miss"))
      == ["Average miss, in levels 0.8"]
  })
}

test "work that's marked has no figure or label, and isn't counted, until it's released" {
  play(() => {
    (zoos, students) = four_results()
    zoos.hand_in(students[4], [4, 4, 4, 4])
    zoos.mark(students[4], [1, 1, 1, 2])
    tab = zoos.class.teacher.open_tab(zoos.address())
    expect rows(tab)[4] == "Ed, 5 / 16"
    expect_far_off(tab, 2)

    tab.click("Release Ed's result")
    tab.click("Release now")
    expect rows(tab)[4] == "Ed, 5 / 16, 16 / 16, 2.8, Far off"
    expect_far_off(tab, 3)
  })
}

test "a removed student leaves the count until they're let back in, and a new assignment has 0" {
  play(() => {
    (zoos, students) = four_results()
    (class, di) = (zoos.class, students[3])
    tab = class.teacher.open_tab(zoos.address())
    class.remove(di)
    wait(5s)
    expect rows(tab) == first_rows.filter(row => not row.starts_with("Di"))
    expect_far_off(tab, 1)

    class.let_back_in(di)
    wait(5s)
    expect rows(tab) == first_rows
    expect_far_off(tab, 2)

    tab.visit(class.assign("Exams").address())
    expect rows(tab) == ["Ann", "Bo", "Cy", "Di", "Ed"]
    expect_far_off(tab, 0)
  })
}

test "nothing is cut off on a laptop, even a due date beside the longest name" {
  play(() => {
    (zoos, students) = four_results()
    _ = zoos.ask_to_redraft(students[0], due: time.parse("2027-03-05T12:00:00Z"))
    name = state.UserName.of(each("Bo", "W".repeat(100))) else panic("it fits")
    _ = students[1].client.send(Server.account.rename(Edit.of("Bo", name)))
    tab = zoos.class.teacher.open_tab(zoos.address())
    tab.resize(each(1280, 1024), 800)
    expect tab.is_visible("Due Mar 5, 2027, 12:00 PM")
    expect not tab.overflows_horizontally(css("html, .hand-ins, td, th > button span"))
  })
}

test "on a phone, each figure and label is in sight beside its heading, and can be sorted by" {
  play(() => {
    (zoos, _) = four_results()
    tab = zoos.class.teacher.open_tab(zoos.address())
    tab.resize(390, 800)
    expect rows(tab) == first_rows
    expect not tab.overflows_horizontally(css("html, .hand-ins, td"))
    for box in tab.bounding_boxes(css(".own-points, .miss, .far-off")) {
      expect box.x >= 120.0 and box.x + box.width <= 390.0
    }

    tab.type("Sort by", "Average miss, descending")
    expect names(tab) == "Di Bo Ann Cy Ed"
  })
}

test "a student and another teacher are each refused the list" {
  play(() => {
    ((zoos, students), (otto, _)) = (four_results(), invited("Otto", :teacher))
    asking = Server.marking.progress(zoos.class.id, zoos.id)
    expect students[0].client.send(asking) fails e and e.kind is :forbidden
    expect otto.send(asking) fails e and e.kind is :not_found
  })
}
