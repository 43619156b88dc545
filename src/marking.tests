import calls { Edit }
import tasks
import test_tabs { becomes_true, css, BrowserTab }
import time
import server/scenarios { kill, start, wait }
import ../share/marksheets { sheet_of }
import ./helpers/accounts { end_sessions, sign_in_by_form, signed_in }
import ./helpers/browser { choose }
import ./helpers/samples { one_hand_in, zoos_and_ann }
import ./helpers/school { new_class }
import ./main { play }
import ./work { WorkText }

with scenarios

const text_changed = "The student has changed their text."

test "each side gets the other's marks at release, and not before" {
  play(() => {
    (essay, ann) = one_hand_in([4, 3, 2, 1])
    essay.mark(ann, [2, 2, 2, 3])
    (hers, teachers) = (essay.as_seen_by(ann), essay.as_teacher_sees(ann))
    expect hers.stage is :marked and hers.feedback is none and hers.grade is none
    expect teachers.self_marks is none and teachers.feedback?.sheet == sheet_of([2, 2, 2, 3])

    essay.release(ann)
    both = essay.as_seen_by(ann)
    expect both == essay.as_teacher_sees(ann)
    expect both.self_marks == sheet_of([4, 3, 2, 1])
      and both.feedback?.sheet == sheet_of([2, 2, 2, 3])
    expect both.grade == Grade { points: 9, out_of: 16 }
  })
}

test "marking fixes the text, and release fixes both sets of marks" {
  play(() => {
    (essay, ann) = one_hand_in([1, 1, 1, 1])
    essay.mark(ann, [2, 2, 2, 2])
    expect ann.client.send(essay.changing_text("Better.")) fails e
      and e.message.contains("its text can't change now")
    _ = ann.client.send(essay.changing_marks([1, 1, 1, 1], [3, 3, 3, 3]))

    essay.release(ann)
    expect ann.client.send(essay.changing_marks([3, 3, 3, 3], [2, 2, 2, 2])) fails e
      and e.message == "Your result has been released, so your marks are fixed."
    expect essay.mark(ann, [3, 3, 3, 3]) fails e
      and e.message == "This result has been released, so its marks are fixed."
  })
}

test "marks are refused if they don't fit, or if the text or the marks have changed meanwhile" {
  play(() => {
    (essay, ann) = one_hand_in([1, 1, 1, 1])
    expect essay.mark(ann, [2, 2, 2, 5]) fails e and e.message.contains("rubric's levels")

    by_old_text = essay.marking(ann, [2, 2, 2, 2])
    _ = ann.client.send(essay.changing_text("Better."))
    expect essay.class.teacher.send(by_old_text) fails e and e.message.contains(text_changed)

    on_laptop = essay.marking(ann, [2, 2, 2, 2])
    essay.mark(ann, [3, 3, 3, 3])
    expect essay.class.teacher.send(on_laptop) fails e and e.code == "changed_elsewhere"
  })
}

test "nothing is released if any of it is unmarked, or has been marked again meanwhile" {
  play(() => {
    (essay, ann) = one_hand_in([1, 1, 1, 1])
    (teacher, bo) = (essay.class.teacher, essay.class.enroll("Bo"))
    essay.hand_in(bo, [1, 1, 1, 1])
    essay.mark(ann, [2, 2, 2, 2])
    expect teacher.send(essay.releasing([ann, bo])) fails e
      and e.message == "Mark the work before you release it."

    out_of_date = essay.releasing([ann])
    essay.mark(ann, [3, 3, 3, 3])
    expect teacher.send(out_of_date) fails e and e.code == "changed_elsewhere"
    expect essay.as_seen_by(ann).stage is :marked
  })
}

test "only the class's teacher can read, mark or release a student's work" {
  play(() => {
    (essay, ann) = one_hand_in([1, 1, 1, 1])
    essay.mark(ann, [2, 2, 2, 2])
    (classmate, other_teacher) =
      (essay.class.enroll("Bo").client, new_class(teacher_name: "Uma").teacher)
    for client in [ann.client, classmate, other_teacher, signed_in("admin")] {
      expect client.send(Server.marking.work_of(essay.class.id, essay.id, ann.id)) fails e
        and e.kind is :forbidden | :not_found
      expect client.send(Server.marking.progress(essay.class.id, essay.id)) fails e
        and e.kind is :forbidden | :not_found
      expect client.send(essay.marking(ann, [4, 4, 4, 4])) fails e
        and e.kind is :forbidden | :not_found
      expect client.send(essay.releasing([ann])) fails e and e.kind is :forbidden | :not_found
    }
  })
}

test "marks that race with their release are either saved before it or refused" {
  play(() => {
    (essay, ann) = one_hand_in([1, 1, 1, 1])
    essay.mark(ann, [2, 2, 2, 2])
    changing = essay.changing_marks([1, 1, 1, 1], [3, 3, 3, 3])
    releasing = essay.releasing([ann])
    simulate(only: [], () => {
      marks_seen = tasks.map_index(2, i => if i == 0 {
        is_saved = ann.client.post_call(changing).status() == 200
        some(sheet_of(if is_saved { [3, 3, 3, 3] } else { [1, 1, 1, 1] }))
      } else {
        essay.class.teacher.send(releasing)
        essay.as_teacher_sees(ann).self_marks
      })

      expect marks_seen.all(sheet => sheet == essay.as_seen_by(ann).self_marks)
    })
  })
}

test "if a new text races with its marking, just one is saved, so the marked text is the one read" {
  play(() => {
    (essay, ann) = one_hand_in([1, 1, 1, 1])
    marking_first_text = essay.marking(ann, [2, 2, 2, 2])
    simulate(only: [], () => {
      is_saved = tasks.map_index(2, i => if i == 0 {
        ann.client.post_call(essay.changing_text("Better.")).status() == 200
      } else {
        essay.class.teacher.post_call(marking_first_text).status() == 200
      })

      kept = essay.as_seen_by(ann)
      expect is_saved[0] != is_saved[1]
      expect (kept.text == "Better.") == is_saved[0] and (kept.stage is :marked) == is_saved[1]
    })
  })
}

test "a release reaches everyone or nobody, even if the server crashes or its disk fails" {
  play(() => {
    (essay, ann) = one_hand_in([1, 1, 1, 1])
    bo = essay.class.enroll("Bo")
    essay.hand_in(bo, [1, 1, 1, 1])
    for student in [ann, bo] { essay.mark(student, [2, 2, 2, 2]) }
    releasing = essay.releasing([ann, bo])
    _ = simulate(() => essay.class.teacher.post_call(releasing))
    expect essay.as_seen_by(ann).stage == essay.as_seen_by(bo).stage
  })
}

// ## Through the page

test "a teacher marks each piece in turn, and releases them together" with test_tabs {
  play(() => {
    (essay, ann) = one_hand_in([4, 3, 2, 1])
    (bo, _) = (essay.class.enroll("Bo"), essay.class.enroll("Cy"))
    essay.hand_in(bo, [1, 1, 1, 1], text: "Bo's essay.")
    tab = essay.class.teacher.open_tab(essay.address())
    expect tab.texts(css(".stats dt"))
      == ["To mark", "Marked", "Released", "Not handed in", "Far off"]
    expect tab.texts(css(".stats dd")) == ["2", "0", "0", "1", "0"]

    tab.click("Start marking")
    tab.click("Save and mark the next")
    expect tab.count(css(".field-error")) == 4
    choose(tab, [2, 2, 2, 3])
    tab.type("Note on Evidence", "Quote a source.")
    tab.type("Overall comment (optional)", "A good start.")
    expect tab.is_visible("Grade: 9 / 16")
    tab.click("Save and mark the next")
    expect tab.is_visible("Bo's essay.") and tab.count(css("input:checked")) == 0
    choose(tab, [4, 4, 4, 3])
    tab.click("Save marks")
    expect tab.texts(css(".status")) == ["Marked", "Marked", "Not handed in"]
    expect tab.texts(css(".grade")) == ["9 / 16", "15 / 16"]

    tab.click("Release 2 results")
    tab.click("Release now")
    expect tab.texts(css(".stats dd")) == ["0", "0", "2", "1", "2"]
    tab.click("Ann")
    expect tab.texts(css(".pin"))[..2] == ["You", "Student"]
    expect ann.client.open_tab(essay.address()).texts(css(".remark"))
      == ["Teacher: A good start.", "Teacher: Quote a source."]
  })
}

test "a teacher corrects one student's marks, and releases only those" with test_tabs {
  play(() => {
    (essay, ann) = one_hand_in([4, 3, 2, 1])
    bo = essay.class.enroll("Bo")
    essay.hand_in(bo, [1, 1, 1, 1])
    for student in [ann, bo] { essay.mark(student, [2, 2, 2, 2]) }
    tab = essay.open_marking(bo)
    choose(tab, [4])
    tab.click("Save marks")
    tab.click("Release Bo's result")
    tab.click("Release now")
    expect tab.texts(css(".status")) == ["Marked", "Released"]
    expect essay.as_seen_by(bo).grade?.points == 10 and essay.as_seen_by(ann).grade is none
  })
}

test "a teacher is stopped once if the text changes while they're marking it" with test_tabs {
  play(() => {
    (essay, ann) = one_hand_in([4, 3, 2, 1])
    tab = essay.open_marking(ann)
    choose(tab, [2, 2, 2, 3])
    _ = ann.client.send(essay.changing_text("Quite different."))
    wait(5s)
    tab.click("Save marks")
    expect tab.is_visible("Quite different.") and tab.has_text(css("main"), text_changed)
    expect essay.as_seen_by(ann).stage is :handed_in
    tab.click("Save marks")
    expect essay.as_seen_by(ann).stage is :marked
  })
}

test "a teacher who signs in again is stopped once if the text changed while their page was hidden"
    with test_tabs {
  set_time_limit(2m)
  play(() => {
    (essay, ann) = one_hand_in([4, 3, 2, 1])
    tab = essay.open_marking(ann)
    choose(tab, [4, 4, 4, 4])
    tab.type("Note on Style", "Vivid.")
    tab.type("Overall comment (optional)", "Lovely.")
    wait(35m)
    (anns_phone, is_changed) = (signed_in("Ann"), each(true, false))
    if is_changed {
      _ = anns_phone.send(essay.changing_text("Quite another text"))
    }

    sign_in_by_form(tab, "Tess", "a-password")
    tab.click("Save marks")
    if is_changed {
      expect anns_phone.send(Server.work.mine(essay.class.id, essay.id)).handed_in[0].stage
        is :handed_in
      expect tab.has_text(css("main"), text_changed) and tab.is_visible("Quite another text")
      expect tab.count(css("input:checked")) == 4 and tab.value("Note on Style") == "Vivid."
      expect tab.value("Overall comment (optional)") == "Lovely."
      tab.click("Save marks")
    }

    expect tab.texts(css(".status, .grade")) == ["Marked", "16 / 16"]
  })
}

test "a stop that came while the teacher was away is still there when they sign in" with test_tabs {
  play(() => {
    (essay, ann) = one_hand_in([4, 3, 2, 1])
    tab = essay.open_marking(ann)
    choose(tab, [4, 4, 4, 4])
    _ = ann.client.send(essay.changing_text("Quite different."))
    tab.click("Save marks")
    Interruption.signed_out.begin(tab, essay.class.teacher_id)
    Interruption.signed_out.end(tab)
    expect tab.has_text(css("main"), text_changed)
  })
}

// What may come between a teacher's page and the student's change. The page stays open.
type Interruption = nothing | signed_out | offline | failed_save | lagging | other_tab | restart
type Press = no_press | click | double_click
data Round { interruption: Interruption, is_text_changed: Bool, press: Press }
type Rounds = List<Round> where it.size <= 4

fn Interruption.begin(self, tab: BrowserTab, teacher_id: Str) {
  match self {
    :nothing | :restart => {}
    :signed_out => {
      end_sessions(teacher_id)
      tab.click(css("h1"))
      expect becomes_true(2m, () => tab.is_visible("Your session has ended."))
    }
    :offline => tab.set_network(:offline)
    :failed_save => {
      tab.set_network(:offline)
      tab.click("Save marks")
      wait(40s)
    }
    :lagging => tab.set_network(:lost_request(100), only: "marking/work_of", optional: true)
    :other_tab => tab.hide()
  }
}

fn Interruption.end(self, tab: BrowserTab) {
  match self {
    :nothing => {}
    :lagging => return tab.set_network(:ok)  // The press comes before the page has the new text.
    :signed_out => sign_in_by_form(tab, "Tess", "a-password")
    :offline | :failed_save => tab.set_network(:ok)
    :other_tab => tab.show()
    :restart => {
      kill()
      start([])
    }
  }

  wait(10s)
}

test "a press saves marks just when the teacher began them for that text, or has been told of it" (
  rounds: Rounds,
) with test_tabs {
  set_time_limit(5m)
  play(() => {
    (essay, ann) = one_hand_in([4, 3, 2, 1])
    tab = essay.open_marking(ann)
    choose(tab, [4, 4, 4, 4])
    tab.type("Overall comment (optional)", "Lovely.")
    var text: WorkText = "My essay.", known = text
    last = Round { interruption: :nothing, is_text_changed: false, press: :click }
    for i, round in rounds + [last, last] {
      round.interruption.begin(tab, essay.class.teacher_id)
      if round.is_text_changed {
        change = Edit.of(text, WorkText.of("Essay {i}.") else panic("it fits"))
        text = ann.client.send(Server.work.change_text(essay.class.id, essay.id, 1, change))
      }

      round.interruption.end(tab)
      match round.press {
        :no_press => continue
        :click => tab.click("Save marks")
        :double_click => tab.double_click("Save marks")
      }

      wait(5s)
      expect (essay.as_seen_by(ann).stage is :marked) == (text == known)
      if text == known { break }
      expect tab.has_text(css("main"), text_changed) and tab.is_visible(text)
      expect tab.is_visible("Grade: 16 / 16")
        and tab.value("Overall comment (optional)") == "Lovely."
      known = text
    }

    expect tab.texts(css(".grade")) == ["16 / 16"]
  })
}

test "marks that were drafted for one text aren't saved for the next" with test_tabs {
  play(() => {
    (essay, ann) = one_hand_in([4, 3, 2, 1])
    tab = essay.open_marking(ann)
    choose(tab, [4, 4, 4, 4])
    tab.visit("/")
    _ = ann.client.send(essay.changing_text("Quite different."))
    tab.visit(essay.marking_address(ann))
    tab.click("Save marks")
    expect essay.as_seen_by(ann).stage is :handed_in
  })
}

type Absence = link | back | closed_tab | reload

test "however a teacher comes back to a draft, it's only filled in for the text that they read"
    with test_tabs {
  set_time_limit(2m)
  play(() => {
    (essay, ann) = one_hand_in([4, 3, 2, 1])
    (teacher, address) = (essay.class.teacher, essay.marking_address(ann))
    var tab = teacher.open_tab(address)
    choose(tab, [4, 4, 4, 4])
    tab.type("Overall comment (optional)", "A fine ending.")
    wait(5s)

    (absence, is_changed) = (Absence.all[each(0..Absence.all.size)], each(false, true))
    match absence {
      :link | :back => tab.click("Zoos")
      :closed_tab => tab.close()
      :reload => {}
    }

    if is_changed { _ = ann.client.send(essay.changing_text("Quite different.")) }
    wait(5s)
    match absence {
      :link => tab.click("Ann")
      :back => tab.back()
      :closed_tab => tab = teacher.open_tab(address)
      :reload => tab.reload()
    }

    expect tab.screen().contains("A fine ending.")
    expect tab.count(css("input:checked")) == if is_changed { 0 } else { 4 }
    expect tab.has_text(css("main"), "has changed their text") == is_changed
    tab.click("Save marks")
    expect (essay.as_seen_by(ann).stage is :handed_in) == is_changed
  })
}

test "a teacher sees whose work was late" with test_tabs {
  play(() => {
    (essay, ann) = zoos_and_ann(due: time.parse("2027-03-01T09:20:00Z"))
    essay.hand_in(ann, [1, 1, 1, 1])
    wait(20m)
    essay.hand_in(essay.class.enroll("Bo"), [1, 1, 1, 1])
    expect essay.class.teacher.open_tab(essay.address()).texts(css("tr:has(.badge) a")) == ["Bo"]
  })
}

test "a student's note reaches the teacher's browser only at release" with test_tabs {
  play(() => {
    (essay, ann) = one_hand_in([4, 3, 2, 1])
    anns_tab = ann.client.open_tab(essay.address())
    anns_tab.click("Change my marks")
    anns_tab.type("Note on Style", "I rushed it.")
    anns_tab.click("Save my marks")
    essay.mark(ann, [2, 2, 2, 2])
    tab = essay.open_marking(ann)
    expect not tab.received_text().contains("I rushed it.")

    essay.release(ann)
    wait(5s)
    expect tab.texts(css(".remark")) == ["Student: I rushed it."]
  })
}
