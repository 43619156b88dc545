// What someone has to read or press is whole, and in sight.
import calls { Edit }
import test_tabs { css, open_blank_tab, BrowserTab }
import time
import server/scenarios { wait }
import ./account
import ./assignments
import ./classes
import ./helpers/accounts { sign_in_by_form }
import ./helpers/browser { choose, is_near, listed_names, listed_rows }
import ./helpers/samples {
  a_term, begin_writing, four_results, four_results_listed, one_hand_in, zoos_and_ann,
}
import ./helpers/school { new_class, TestAssignment, TestClass }
import ./main { play }
import ./state { Instructions, UserName }

with scenarios, test_tabs

// ## Tables

// Two students are called Samantha Lee. Their addresses are `start`, 1 or 2, and @example.com, and
// they get 50% and 75% on each assignment.
fn namesakes(start: Str, assignment_count: Int) -> TestClass {
  class = new_class()
  (first, second) = (class.enroll("{start}1"), class.enroll("{start}2"))
  for i, student in [first, second] {
    was = UserName.of("{start}{i + 1}") else panic("it fits")
    _ = student.client.send(Server.account.rename(Edit.of(was, "Samantha Lee")))
  }

  for number in 1..=assignment_count {
    essay = class.assign(classes.Title.of("Essay {number}") else panic("it fits"))
    essay.finish(first, own: [1, 1, 1, 1], given: [2, 2, 2, 2])
    essay.finish(second, own: [1, 1, 1, 1], given: [3, 3, 3, 3])
  }

  class
}

test "Grades has each whole address beside its grade, with 6 assignments or 40" {
  set_time_limit(2m)
  play(() => {
    class = namesakes("samantha.lee", each(6, 40))
    tab = class.teacher.open_tab("/classes/{class.id}/grades")
    tab.resize(1280, 800)
    for (number, percent) in [(1, "50%"), (2, "75%")] {
      address = "samantha.lee{number}@example.com"
      expect tab.has_text(css("tbody tr", showing: address), percent)
      expect not tab.overflows_horizontally(css("td", text: address))
      cell = tab.bounding_box(css("td", text: percent))
      expect cell.x + cell.width <= 1280.0
    }
  })
}

test "no screen cuts off an address, however long it is and whatever the window's width" {
  set_time_limit(5m)
  play(() => {
    class = namesakes(each("samantha.lee", "w".repeat(60)), each(0, 12))
    tab = class.teacher.open_tab("/")
    for screen in ["/classes/{class.id}/grades", "/classes/{class.id}/students", "/people"] {
      tab.visit(screen)
      for width in [320, 390, 768, 900, 1280] {
        tab.resize(width, 800)
        expect tab.count(css("td", showing: "@example.com")) >= 2
        expect not tab.overflows_horizontally(css("td, td *", showing: "@example.com"))
        expect not tab.overflows_horizontally(css("html"))
      }
    }
  })
}

test "each table's headings end on one line, on a laptop or a phone, even if a title wraps" {
  play(() => {
    (class, ann, _) = a_term()
    class.assign(each("Art", "Should phones be allowed in class, and who should decide?"))
      .finish(ann, own: [1, 1, 1, 1], given: [2, 2, 2, 2])
    tab = open_blank_tab()
    if each(false, true) {
      tab.resize(390, 800)
      tab.add_touch_screen()
    }

    tab.visit("/")
    sign_in_by_form(tab, "Tess", "a-password")
    for (screen, count) in [("grades", 7), ("judgment", 6)] {
      tab.visit("/classes/{class.id}/{screen}")
      headings = tab.bounding_boxes(css("thead th span"))
      expect headings.size == count
      for it in headings {
        expect is_near(it.y + it.height, headings[0].y + headings[0].height)
      }
    }
  })
}

// ## A teacher's bar, and an assignment's list

// Ann's result is released, and Bo's is marked.
fn released_and_marked() -> TestAssignment {
  (zoos, ann) = zoos_and_ann()
  bo = zoos.class.enroll("Bo")
  zoos.finish(ann, own: [4, 3, 2, 2], given: [2, 2, 2, 2])
  zoos.hand_in(bo, [1, 1, 1, 1])
  zoos.mark(bo, [3, 3, 3, 3])
  zoos
}

fn expect_inside(tab: BrowserTab, parts: Str, container: Str) {
  outer = tab.bounding_box(css(container))
  for it in tab.bounding_boxes(css("{container} :is({parts})")) {
    expect it.x >= outer.x and it.x + it.width <= outer.x + outer.width
    expect it.y >= outer.y and it.y + it.height <= outer.y + outer.height
  }
}

fn expect_bar_to_fit(tab: BrowserTab) {
  expect not tab.overflows_horizontally(css(".shell > header, .brand, nav, nav a"))
  expect_inside(tab, ".brand, .row > *", ".shell > header")
  expect tab.bounding_box(css(".brand")).height <= 36.0  // The name is on one line.
}

fn expect_list_to_fit(tab: BrowserTab) {
  expect not tab.overflows_horizontally(css("html, .hand-ins, td, th > button span"))
  expect_inside(tab, ".grade, .own-points, .miss, td button", ".hand-ins")
}

test "nothing is cut off on a laptop, even a due date beside the longest name" {
  play(() => {
    (zoos, students) = four_results()
    _ = zoos.ask_to_redraft(students[0], due: time.parse("2027-03-05T12:00:00Z"))
    name = UserName.of(each("Bo", "W".repeat(100))) else panic("it fits")
    _ = students[1].client.send(Server.account.rename(Edit.of("Bo", name)))
    tab = zoos.class.teacher.open_tab(zoos.address())
    tab.resize(each(1280, 1024), 800)
    expect tab.is_visible("Due Mar 5, 2027, 12:00 PM")
    expect not tab.overflows_horizontally(css("html, .hand-ins, td, th > button span"))
  })
}

test "on a phone, each figure and label is in sight beside its heading, and can be sorted by" {
  play(() => {
    (zoos, _) = four_results()
    tab = zoos.class.teacher.open_tab(zoos.address())
    tab.resize(390, 800)
    expect listed_rows(tab) == four_results_listed
    expect not tab.overflows_horizontally(css("html, .hand-ins, td"))
    for box in tab.bounding_boxes(css(".own-points, .miss, .far-off")) {
      expect box.x >= 120.0 and box.x + box.width <= 390.0
    }

    tab.type("Sort by", "Average miss, descending")
    expect listed_names(tab) == "Di Bo Ann Cy Ed"
  })
}

test "on an upright tablet, a teacher's bar and each row of an assignment's list fit" {
  play(() => {
    zoos = released_and_marked()
    tab = zoos.class.teacher.open_tab(zoos.address())
    for width in [768, 800, 900] {
      tab.resize(width, 1024)
      expect_bar_to_fit(tab)
      expect_list_to_fit(tab)
      expect tab.texts(css(".grade, .own-points, .miss, td button"))
        == ["8 / 16", "11 / 16", "0.8", "Ask to redraft", "12 / 16", "Release"]
    }
  })
}

test "the bar and the fullest list fit every width from a phone to a laptop, with a mouse or a finger" {
  set_time_limit(5m)
  play(() => {
    zoos = released_and_marked()
    (cy, di, _) =
      (zoos.class.enroll("W".repeat(60)), zoos.class.enroll("Di"), zoos.class.enroll("Ed"))
    for student in [cy, di] { zoos.finish(student, own: [4, 4, 4, 4], given: [4, 4, 4, 1]) }
    _ = zoos.ask_to_redraft(cy, due: time.parse("2027-12-25T12:00:00Z"))
    zoos.ask_to_redraft(di, due: time.parse("2027-01-01T12:00:00Z")).hand_in(di, [1, 1, 1, 1])

    tab = open_blank_tab()
    if each(false, true) { tab.add_touch_screen() }
    tab.visit(zoos.address())
    sign_in_by_form(tab, "Tess", "a-password")
    tab.click("Gave themselves")  // Its heading gets an arrow.

    // The layout changes at multiples of 16, so this tries each side of some of those.
    for width in [360, 600, 767, 768, 769, 800, 850, 900, 960, 1023, 1024, 1087, 1088, 1280] {
      tab.resize(width, 2000)
      expect_bar_to_fit(tab)
      expect_list_to_fit(tab)

      // A card has each heading to the left of its figure.
      expect tab.bounding_boxes(css(".grade, .own-points, .miss")).all(it => it.x >= 120.0)
    }
  })
}

// ## Notices

test "on a phone, a teacher whose save is stopped can read why, above the bar at the bottom" {
  play(() => {
    (essay, ann) = one_hand_in([1, 1, 1, 1])
    tab = essay.open_marking(ann)
    tab.resize(390, 800)
    choose(tab, [4, 4, 4, 4])
    _ = ann.client.send(essay.changing_text("Quite another text"))
    wait(5s)
    tab.click("Save marks")
    reason = tab.bounding_box(css(".form-error"))
    expect reason.y > 0.0 and reason.y + reason.height <= tab.bounding_box(css("nav")).y
  })
}

test "the choice between two devices' texts is in sight, however long they and the instructions are" {
  set_time_limit(5m)
  play(() => {
    (essay, ann, tab) = begin_writing(each(false, true))
    (width, height) = each((1280, 800), (390, 800))
    tab.resize(width, height)
    if each(false, true) {
      was = essay.class.teacher.send(Server.assignments.one(essay.class.id, essay.id))
      instructions = Instructions.of("Read this.\n".repeat(60)) else panic("it fits")
      longer = Edit.of(was, assignments.Assignment { ..was, instructions })
      _ = essay.class.teacher.send(Server.assignments.change(essay.class.id, essay.id, longer))

      // With no wait, they only reach the page along with the other text.
      wait(each(5s, 0s))
    }

    tab.set_network(:offline)
    tab.paste("Your work", "Zoos are arks.\n".repeat(100))
    ann.client.send(essay.typing("Zoos are prisons.\n".repeat(100), device: "phone"))
    tab.set_network(:ok)
    wait(10s)

    // The bars at the top and the bottom of the window are under 64 pixels high.
    choice = tab.bounding_boxes(css("#device-choice"))[0]
    expect choice.y >= 64.0 and choice.y + choice.height <= F64(height - 64)
    expect choice.y + choice.height <= tab.bounding_boxes(css("textarea.work-text"))[0].y
    expect not tab.screen().contains("theirs") and not tab.screen().contains("somewhere else")
  })
}
