// What someone has to read or press is whole, and in sight.
import calls { Edit }
import test_tabs { css }
import server/scenarios
import ./account
import ./classes
import ./main { play }
import ./school { new_class, TestClass }
import ./state { UserName }

with scenarios, test_tabs

// Two students are called Samantha Lee. Their addresses are `start`, 1 or 2, and @example.com, and
// they get 50% and 75% on each assignment.
fn namesakes(start: Str, assignment_count: Int) -> TestClass {
  class = new_class()
  (first, second) = (class.enroll("{start}1"), class.enroll("{start}2"))
  for i, student in [first, second] {
    was = UserName.of("{start}{i + 1}") else panic("it fits")
    _ = student.client.send(Server.account.rename(Edit.of(was, "Samantha Lee")))
  }

  for number in 1..=assignment_count {
    essay = class.assign(classes.Title.of("Essay {number}") else panic("it fits"))
    essay.finish(first, own: [1, 1, 1, 1], given: [2, 2, 2, 2])
    essay.finish(second, own: [1, 1, 1, 1], given: [3, 3, 3, 3])
  }

  class
}

test "Grades has each whole address beside its grade, with 6 assignments or 40" {
  set_time_limit(2m)
  play(() => {
    class = namesakes("samantha.lee", each(6, 40))
    tab = class.teacher.open_tab("/classes/{class.id}/grades")
    tab.resize(1280, 800)
    for (number, percent) in [(1, "50%"), (2, "75%")] {
      address = "samantha.lee{number}@example.com"
      expect tab.has_text(css("tbody tr", showing: address), percent)
      expect not tab.overflows_horizontally(css("td", text: address))
      cell = tab.bounding_box(css("td", text: percent))
      expect cell.x + cell.width <= 1280.0
    }
  })
}

test "no screen cuts off an address, however long it is and whatever the window's width" {
  set_time_limit(5m)
  play(() => {
    class = namesakes(each("samantha.lee", "w".repeat(60)), each(0, 12))
    tab = class.teacher.open_tab("/")
    for screen in ["/classes/{class.id}/grades", "/classes/{class.id}/students", "/people"] {
      tab.visit(screen)
      for width in [320, 390, 768, 900, 1280] {
        tab.resize(width, 800)
        expect tab.count(css("td", showing: "@example.com")) >= 2
        expect not tab.overflows_horizontally(css("td, td *", showing: "@example.com"))
        expect not tab.overflows_horizontally(css("html"))
      }
    }
  })
}
