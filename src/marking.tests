import tasks
import test_tabs { css }
import server/scenarios { wait }
import ../share/marksheets { sheet_of }
import ./helpers/accounts { invited, signed_in }
import ./helpers/browser { choose }
import ./helpers/samples { four_results, one_hand_in, zoos_and_ann }
import ./helpers/school { new_class }
import ./main { play }

with scenarios

test "each side gets the other's marks at release, and not before" {
  play(() => {
    (essay, ann) = one_hand_in([4, 3, 2, 1])
    essay.mark(ann, [2, 2, 2, 3])
    (hers, teachers) = (essay.as_seen_by(ann), essay.as_teacher_sees(ann))
    expect hers.stage is :marked and hers.feedback is none and hers.grade is none
    expect teachers.self_marks is none and teachers.feedback?.sheet == sheet_of([2, 2, 2, 3])

    essay.release(ann)
    both = essay.as_seen_by(ann)
    expect both == essay.as_teacher_sees(ann)
    expect both.self_marks == sheet_of([4, 3, 2, 1])
      and both.feedback?.sheet == sheet_of([2, 2, 2, 3])
    expect both.grade == Grade { points: 9, out_of: 16 }
  })
}

test "marking fixes the text, and release fixes both sets of marks" {
  play(() => {
    (essay, ann) = one_hand_in([1, 1, 1, 1])
    essay.mark(ann, [2, 2, 2, 2])
    expect ann.client.send(essay.changing_text("Better.")) fails e
      and e.message.contains("its text can't change now")
    _ = ann.client.send(essay.changing_marks([1, 1, 1, 1], [3, 3, 3, 3]))

    essay.release(ann)
    expect ann.client.send(essay.changing_marks([3, 3, 3, 3], [2, 2, 2, 2])) fails e
      and e.message == "Your result has been released, so your marks are fixed."
    expect essay.mark(ann, [3, 3, 3, 3]) fails e
      and e.message == "This result has been released, so its marks are fixed."
  })
}

test "marks are refused if they don't fit, or if the text or the marks have changed meanwhile" {
  play(() => {
    (essay, ann) = one_hand_in([1, 1, 1, 1])
    expect essay.mark(ann, [2, 2, 2, 5]) fails e and e.message.contains("rubric's levels")

    by_old_text = essay.marking(ann, [2, 2, 2, 2])
    _ = ann.client.send(essay.changing_text("Better."))
    expect essay.class.teacher.send(by_old_text) fails e
      and e.message.contains("The student has changed their text.")

    on_laptop = essay.marking(ann, [2, 2, 2, 2])
    essay.mark(ann, [3, 3, 3, 3])
    expect essay.class.teacher.send(on_laptop) fails e and e.code == "changed_elsewhere"
  })
}

test "nothing is released if any of it is unmarked, or has been marked again meanwhile" {
  play(() => {
    (essay, ann) = one_hand_in([1, 1, 1, 1])
    (teacher, bo) = (essay.class.teacher, essay.class.enroll("Bo"))
    essay.hand_in(bo, [1, 1, 1, 1])
    essay.mark(ann, [2, 2, 2, 2])
    expect teacher.send(essay.releasing([ann, bo])) fails e
      and e.message == "Mark the work before you release it."

    out_of_date = essay.releasing([ann])
    essay.mark(ann, [3, 3, 3, 3])
    expect teacher.send(out_of_date) fails e and e.code == "changed_elsewhere"
    expect essay.as_seen_by(ann).stage is :marked
  })
}

test "only the class's teacher can read, mark or release a student's work" {
  play(() => {
    (essay, ann) = one_hand_in([1, 1, 1, 1])
    essay.mark(ann, [2, 2, 2, 2])
    (classmate, other_teacher) =
      (essay.class.enroll("Bo").client, new_class(teacher_name: "Uma").teacher)
    for client in [ann.client, classmate, other_teacher, signed_in("admin")] {
      expect client.send(Server.marking.work_of(essay.class.id, essay.id, ann.id)) fails e
        and e.kind is :forbidden | :not_found
      expect client.send(Server.marking.progress(essay.class.id, essay.id)) fails e
        and e.kind is :forbidden | :not_found
      expect client.send(essay.marking(ann, [4, 4, 4, 4])) fails e
        and e.kind is :forbidden | :not_found
      expect client.send(essay.releasing([ann])) fails e and e.kind is :forbidden | :not_found
    }
  })
}

test "a student and another teacher are each refused the list" {
  play(() => {
    ((zoos, students), (otto, _)) = (four_results(), invited("Otto", :teacher))
    asking = Server.marking.progress(zoos.class.id, zoos.id)
    expect students[0].client.send(asking) fails e and e.kind is :forbidden
    expect otto.send(asking) fails e and e.kind is :not_found
  })
}

test "marks that race with their release are either saved before it or refused" {
  play(() => {
    (essay, ann) = one_hand_in([1, 1, 1, 1])
    essay.mark(ann, [2, 2, 2, 2])
    changing = essay.changing_marks([1, 1, 1, 1], [3, 3, 3, 3])
    releasing = essay.releasing([ann])
    simulate(only: [], () => {
      marks_seen = tasks.map_index(2, i => if i == 0 {
        is_saved = ann.client.post_call(changing).status() == 200
        some(sheet_of(if is_saved { [3, 3, 3, 3] } else { [1, 1, 1, 1] }))
      } else {
        essay.class.teacher.send(releasing)
        essay.as_teacher_sees(ann).self_marks
      })

      expect marks_seen.all(sheet => sheet == essay.as_seen_by(ann).self_marks)
    })
  })
}

test "if a new text races with its marking, just one is saved, so the marked text is the one read" {
  play(() => {
    (essay, ann) = one_hand_in([1, 1, 1, 1])
    marking_first_text = essay.marking(ann, [2, 2, 2, 2])
    simulate(only: [], () => {
      is_saved = tasks.map_index(2, i => if i == 0 {
        ann.client.post_call(essay.changing_text("Better.")).status() == 200
      } else {
        essay.class.teacher.post_call(marking_first_text).status() == 200
      })

      kept = essay.as_seen_by(ann)
      expect is_saved[0] != is_saved[1]
      expect (kept.text == "Better.") == is_saved[0] and (kept.stage is :marked) == is_saved[1]
    })
  })
}

test "a release reaches everyone or nobody, even if the server crashes or its disk fails" {
  play(() => {
    (essay, ann) = one_hand_in([1, 1, 1, 1])
    bo = essay.class.enroll("Bo")
    essay.hand_in(bo, [1, 1, 1, 1])
    for student in [ann, bo] { essay.mark(student, [2, 2, 2, 2]) }
    releasing = essay.releasing([ann, bo])
    _ = simulate(() => essay.class.teacher.post_call(releasing))
    expect essay.as_seen_by(ann).stage == essay.as_seen_by(bo).stage
  })
}

// ## Through the page

test "a teacher marks each piece in turn, and releases them together" with test_tabs {
  play(() => {
    (essay, ann) = one_hand_in([4, 3, 2, 1])
    (bo, _) = (essay.class.enroll("Bo"), essay.class.enroll("Cy"))
    essay.hand_in(bo, [1, 1, 1, 1], text: "Bo's essay.")
    tab = essay.class.teacher.open_tab(essay.address())
    expect tab.texts(css(".stats dt"))
      == ["To mark", "Marked", "Released", "Not handed in", "Far off"]
    expect tab.texts(css(".stats dd")) == ["2", "0", "0", "1", "0"]

    tab.click("Start marking")
    tab.click("Save and mark the next")
    expect tab.count(css(".field-error")) == 4
    choose(tab, [2, 2, 2, 3])
    tab.type("Note on Evidence", "Quote a source.")
    tab.type("Overall comment (optional)", "A good start.")
    expect tab.is_visible("Grade: 9 / 16")
    tab.click("Save and mark the next")
    expect tab.is_visible("Bo's essay.") and tab.count(css("input:checked")) == 0
    choose(tab, [4, 4, 4, 3])
    tab.click("Save marks")
    expect tab.texts(css(".status")) == ["Marked", "Marked", "Not handed in"]
    expect tab.texts(css(".grade")) == ["9 / 16", "15 / 16"]

    tab.click("Release 2 results")
    tab.click("Release now")
    expect tab.texts(css(".stats dd")) == ["0", "0", "2", "1", "2"]
    tab.click("Ann")
    expect tab.texts(css(".pin"))[..2] == ["You", "Student"]
    expect ann.client.open_tab(essay.address()).texts(css(".remark"))
      == ["Teacher: A good start.", "Teacher: Quote a source."]
  })
}

test "work is offered in the order of its latest text, which a change of marks doesn't move"
    with test_tabs {
  play(() => {
    (essay, ann) = zoos_and_ann()
    (bo, cy) = (essay.class.enroll("Bo"), essay.class.enroll("Cy"))
    for student in [bo, cy, ann] {
      essay.hand_in(student, [1, 1, 1, 1])
      wait(1m)
    }

    _ = bo.client.send(essay.changing_text("Better."))
    wait(1m)
    _ = cy.client.send(essay.changing_marks([1, 1, 1, 1], [2, 2, 2, 2]))

    tab = essay.class.teacher.open_tab(essay.address())
    tab.click("Start marking")
    for name in ["Cy", "Ann"] {
      expect tab.texts(css("h1")) == [name]
      choose(tab, [2, 2, 2, 2])
      tab.click("Save and mark the next")
    }

    expect tab.texts(css("h1, form footer button")) == ["Bo", "Save marks"]
  })
}

test "a teacher corrects one student's marks, and releases only those" with test_tabs {
  play(() => {
    (essay, ann) = one_hand_in([4, 3, 2, 1])
    bo = essay.class.enroll("Bo")
    essay.hand_in(bo, [1, 1, 1, 1])
    for student in [ann, bo] { essay.mark(student, [2, 2, 2, 2]) }
    tab = essay.open_marking(bo)
    choose(tab, [4])
    tab.click("Save marks")
    tab.click("Release Bo's result")
    tab.click("Release now")
    expect tab.texts(css(".status")) == ["Marked", "Released"]
    expect essay.as_seen_by(bo).grade?.points == 10 and essay.as_seen_by(ann).grade is none
  })
}

test "a student's note reaches the teacher's browser only at release" with test_tabs {
  play(() => {
    (essay, ann) = one_hand_in([4, 3, 2, 1])
    anns_tab = ann.client.open_tab(essay.address())
    anns_tab.click("Change my marks")
    anns_tab.type("Note on Style", "I rushed it.")
    anns_tab.click("Save my marks")
    essay.mark(ann, [2, 2, 2, 2])
    tab = essay.open_marking(ann)
    expect not tab.received_text().contains("I rushed it.")

    essay.release(ann)
    wait(5s)
    expect tab.texts(css(".remark")) == ["Student: I rushed it."]
  })
}
