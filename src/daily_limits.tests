import calls { Edit }
import test_tabs { css }
import server/scenarios { kill, start, wait }
import ./helpers/accounts { signed_in }
import ./helpers/samples { one_hand_in }
import ./main { play }
import ./reminders

with scenarios

const refusal = "You've reached the limit of 100 changes to your handed-in texts, marks and notes in a day. Try again tomorrow."

test "a student's 101st change in a day is refused in plain words, and stops nothing else"
    with test_tabs {
  set_time_limit(2m)
  play(() => {
    (essay, ann) = one_hand_in([2, 2, 2, 2])
    (class, bo) = (essay.class, essay.class.enroll("Bo"))

    // These change nothing, but their replies take as much room.
    same_text = essay.changing_text("My essay.")
    same_marks = essay.changing_marks([2, 2, 2, 2], [2, 2, 2, 2])
    same_note = Server.reminders.change(class.id, Edit.of("", ""))
    for _ in 0..98 { _ = ann.client.send(same_text) }
    _ = (ann.client.send(same_marks), ann.client.send(same_note))
    kill()
    start([])
    expect ann.client.send(same_marks) fails e and e.message == refusal
    expect ann.client.send(same_note) fails e and e.message == refusal

    tab = ann.client.open_tab(essay.address())
    tab.click("Change my text")
    tab.type("Your work", "Better.")
    tab.click("Save my text")
    expect tab.has_text(css("form"), refusal) and essay.unfinished(ann).text == "Better."
    tab.close()
    exams = class.assign("Exams")
    exams.finish(ann, own: [1, 1, 1, 1], given: [2, 2, 2, 2])
    redraft = exams.ask_to_redraft(ann)
    redraft.hand_in(ann, [1, 1, 1, 1])
    expect ann.client.send(redraft.changing_text("Better.")) fails e and e.message == refusal
    essay.hand_in(bo, [1, 1, 1, 1])
    _ = bo.client.send(same_text)

    // The scene began just after 09:00.
    wait(14h + 50m)
    expect signed_in("Ann").send(same_text) fails e and e.message == refusal
    wait(10m)
    _ = signed_in("Ann").send(same_text)
  })
}

// The page saves at most every three seconds, so not even a whole day of typing is refused.
expect 3s * Save.typing.per_day >= 24h
