// Until the first hand-in, a teacher can change the rubric that a student has begun to mark by.
import calls { Edit }
import test_tabs
import server/scenarios { wait }
import ../share/rubric { Rubric }
import ./main { play }
import ./rubrics
import ./school { choose, new_class, TestClass }
import ./templates

with scenarios, test_tabs

fn change_rubric(class: TestClass, to: Rubric) {
  _ = class.teacher.send(Server.rubrics.change(class.id, Edit.of(templates.essay, to)))
  wait(5s)
}

test "a draft's marks stay with their qualities if those are reordered while the student is away" {
  play(() => {
    class = new_class()
    (ann, essay) = (class.enroll("Ann"), class.assign("Zoos"))
    tab = ann.client.open_tab(essay.address())
    tab.type("Your work", "Zoos are arks.")
    choose(tab, [4, 3, 2, 1])
    tab.visit("/")
    change_rubric(class, Rubric {
      ..templates.essay,
      qualities: templates.essay.qualities.reversed(),
    })

    tab.visit(essay.address())
    if tab.is_visible("Continue here") { tab.click("Continue here") }
    tab.click("Hand in")
    expect essay.as_seen_by(ann).self_marks?.levels() == [1, 2, 3, 4]
  })
}
