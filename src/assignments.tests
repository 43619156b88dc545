import test_tabs { css }
import time
import server/scenarios { becomes_true, wait }
import ./helpers/samples { a_term, zoos_and_ann }
import ./helpers/school { new_class }
import ./main { play }

with scenarios

test "a teacher sets, edits and deletes an assignment, and a student's list follows"
    with test_tabs {
  play(() => {
    class = new_class()
    _ = class.assign("Older")
    anns_tab = class.enroll("Ann").client.open_tab("/classes/{class.id}")
    tab = class.teacher.open_tab("/classes/{class.id}")
    tab.click("Set an assignment")
    tab.type("Title", "Zoos")
    tab.type("Instructions", "Should we have them?")
    tab.type("Due (optional)", "2027-03-05T16:00")
    tab.click("Set it")
    expect tab.is_visible("Should we have them?")

    tab.click("Edit")
    tab.type("Title", "On zoos")
    tab.click("Save")
    expect becomes_true(5s, () => anns_tab.texts(css(".assignment h2")) == ["On zoos", "Older"])
    dates = anns_tab.texts(css(".assignment small"))
    expect dates[0].starts_with("Due Mar 5, 2027, 4:00") and dates[1] == "No due date"

    tab.click("Delete")
    tab.click("Delete it")
    expect tab.texts(css(".assignment h2")) == ["Older"]
  })
}

test "a student can't set, edit or delete an assignment" with test_tabs {
  play(() => {
    (essay, student) = zoos_and_ann()
    (class, ann) = (essay.class, student.client)
    expect not ann.open_tab("/classes/{class.id}").is_visible("Set an assignment")
    expect not ann.open_tab(essay.address()).is_visible(each("Edit", "Delete"))

    seen = ann.send(Server.assignments.one(class.id, essay.id))
    expect ann.send(Server.assignments.add(class.id, seen)) fails e and e.kind is :forbidden
    expect ann.send(Server.assignments.change(class.id, essay.id, Edit.of(seen, seen))) fails e
      and e.kind is :forbidden
    expect ann.send(Server.assignments.delete(class.id, essay.id, Seen.of(seen))) fails e
      and e.kind is :forbidden
  })
}

test "each person's lists say what's waiting for them" with test_tabs {
  play(() => {
    (class, ann, bo) = a_term()
    class.assign("Sport", due: time.parse("2027-03-01T09:10:00Z")).hand_in(bo, [1, 1, 1, 1])

    teachers = class.teacher.open_tab("/classes/{class.id}")
    expect teachers.texts(css(".badge")).join(", ")
      == "1 to mark, 1 of 2 handed in, 1 to release, 1 of 2 handed in, 2 released, 2 of 2 handed in, "
        + "1 to release, 1 released, 2 of 2 handed in, 2 released, 2 of 2 handed in"

    anns = ann.client.open_tab("/classes/{class.id}")
    expect anns.texts(css(".badge"))
      == ["To do", "Handed in", "Released: 13 / 16", "Released: 11 / 16", "Released: 8 / 16"]
    wait(11m)
    expect anns.texts(css(".badge"))[0] == "Overdue"

    _ = class.assign("Music")
    for tab in [teachers, anns] { tab.visit("/") }
    expect teachers.texts(css(".badge")) == ["1 to mark"]
      and anns.texts(css(".badge")) == ["2 to hand in"]
  })
}
