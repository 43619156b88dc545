import test_tabs { css }
import server/scenarios
import ./helpers/samples { one_hand_in }
import ./main { play }

test "a student's habits and their own note are put before them when they next mark"
    with scenarios, test_tabs {
  play(() => {
    (essay, ann) = one_hand_in([4, 2, 2, 3])
    essay.mark(ann, [2, 2, 2, 2])
    next = essay.class.assign("Exams")
    tab = ann.client.open_tab(next.address())
    expect tab.count(css(".look-back")) == 0

    essay.release(ann)
    tab.visit(essay.address())
    tab.type("What will you check next time?", "Answer an objection.")
    tab.click("Save my note")
    tab.visit(next.address())
    expect tab.texts(css(".look-back p"))
      == ["You tend to overrate Argument and Style.", "Your note: Answer an objection."]

    for other in [essay.class.teacher, essay.class.enroll("Bo").client] {
      expect other.send(Server.reminders.mine(essay.class.id)) == ""
    }
  })
}
