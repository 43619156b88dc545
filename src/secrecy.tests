// The proofs cover the exports that they name. These play a scene twice, with only a secret
// changed, and then try every route, failing if an outsider is sent anything different.
import calls { Edit }
import server/scenarios { TestClient }
import server/two_worlds
import ./helpers/accounts { signed_in }
import ./helpers/samples { one_hand_in, one_result }
import ./helpers/school { changing_rubric, TestAssignment, TestStudent }
import ./main { play }
import ./marking { Release }
import ./people
import ./roster
import ./templates
import ./unfinished

with scenarios

// two_worlds can't try every combination of ids, so this asks with the ones that would find a
// secret.
fn ask_about(essay: TestAssignment, student: TestStudent, outsider: TestClient) {
  class_id = essay.class.id
  _ = outsider.post_call(Server.assignments.one(class_id, essay.id))
  _ = outsider.post_call(Server.assignments.can_delete(class_id, essay.id))
  _ = outsider.post_call(Server.marking.progress(class_id, essay.id))
  _ = outsider.post_call(Server.marking.work_of(class_id, essay.id, student.id))
  _ = outsider.post_call(Server.roster.student_name(class_id, student.id))
  _ = outsider.post_call(Server.work.mine(class_id, essay.id))
  _ = outsider.post_call(Server.unfinished.mine(class_id, essay.id))
  _ = outsider.post_call(essay.changing_text("Better."))
  _ = outsider.post_call(essay.next_attempt().asking(student))
  _ = outsider.post_call(essay.next_attempt().withdrawing(student))
  _ = outsider.post_call(essay.asking_everyone())
  _ = outsider.post_call(Server.people.withdraw(student.id))
  _ = outsider.post_call(changing_rubric(class_id, templates.essay, templates.essay))
}

test "before release, nobody else can tell what a student's marks are, or that they've changed" {
  set_time_limit(10m)

  // Releasing Ann's result is meant to tell, so the scene sends the releases that aren't.
  two_worlds.run(play, except: ["POST /_calls/marking/release"], worlds => {
    (essay, ann) = one_hand_in([2, 2, 2, 2])
    (teacher, bo) = (essay.class.teacher, essay.class.enroll("Bo"))
    _ = worlds.secretly(
      owner: ann.client,
      outsiders: [teacher, bo.client],
      () => ann.client.post_call(essay.changing_marks([2, 2, 2, 2], [4, 3, 1, 4])),
    )

    essay.mark(ann, [2, 2, 2, 2])
    _ = essay.as_teacher_sees(ann)
    _ = bo.client.post_call(essay.changing_marks([2, 2, 2, 2], [1, 1, 1, 1]))

    // The first holds a guess at Ann's marks, and the second gets past Ann before Bo stops it.
    essay.hand_in(bo, [1, 1, 1, 1])
    guess: List<Release> = [Release { student_id: ann.id, attempt: 1, levels: [4, 3, 1, 4] }]
    expect teacher.send(Server.marking.release(essay.class.id, essay.id, Seen.of(guess))) fails e
      and e.code == "changed_elsewhere"
    expect teacher.send(essay.releasing([ann, bo])) fails e and e.kind is :invalid
    expect bo.client.send(essay.releasing([ann])) fails e and e.kind is :forbidden

    essay.mark(bo, [2, 2, 2, 2])
    essay.release(bo)
    for outsider in [teacher, bo.client] { ask_about(essay, ann, outsider) }
  })
}

test "while work is unmarked, no release tells its teacher what the student's marks are" {
  set_time_limit(10m)
  two_worlds.run(play, worlds => {
    (essay, ann) = one_hand_in([2, 2, 2, 2])
    teacher = essay.class.teacher
    _ = worlds.secretly(
      owner: ann.client,
      outsiders: [teacher],
      () => ann.client.post_call(essay.changing_marks([2, 2, 2, 2], [4, 3, 1, 4])),
    )

    essay.class.assign("Exams").finish(ann, own: [1, 1, 1, 1], given: [2, 2, 2, 2])
    expect teacher.send(essay.releasing([ann])) fails e and e.kind is :invalid
    ask_about(essay, ann, teacher)
  })
}

test "before release, nobody else can tell what a teacher's marks are" {
  set_time_limit(10m)
  two_worlds.run(play, worlds => {
    (essay, ann) = one_hand_in([2, 2, 2, 2])
    teacher = essay.class.teacher
    essay.mark(ann, [2, 2, 2, 2])
    (marking_again, releasing) = (essay.marking(ann, [4, 3, 1, 4]), essay.releasing([ann]))
    _ = worlds.secretly(
      owner: teacher,
      outsiders: [ann.client],
      () => teacher.post_call(marking_again),
    )

    // The first two hold a guess at the marks, which is right in just one of the worlds.
    _ = ann.client.post_call(marking_again)
    _ = ann.client.post_call(releasing)
    _ = ann.client.post_call(essay.changing_marks([2, 2, 2, 2], [4, 3, 1, 4]))
    ask_about(essay, ann, ann.client)
  })
}

test "even after release, nobody else can tell what a student's note is, or that there is one" {
  set_time_limit(10m)
  two_worlds.run(play, worlds => {
    (essay, ann) = one_result()
    (class, bo) = (essay.class, essay.class.enroll("Bo"))
    outsiders = [class.teacher, bo.client, signed_in("admin")]
    _ = worlds.secretly(
      owner: ann.client,
      outsiders: outsiders,
      () => ann.client.post_call(Server.reminders.change(class.id, Edit.of("", "Plan first."))),
    )

    for outsider in outsiders {
      ask_about(essay, ann, outsider)

      // An edit says what it replaces, and each of these guesses is right in just one world.
      guesses: List<Note> = ["Plan first.", ""]
      for guess in guesses {
        _ = outsider.post_call(Server.reminders.change(class.id, Edit.of(guess, "Mine.")))
      }
    }
  })
}

test "nobody else can tell that a student has an unfinished text, or a rewrite" {
  set_time_limit(10m)
  is_rewrite = each(false, true)
  two_worlds.run(play, worlds => {
    (zoos, ann) = one_hand_in([2, 2, 2, 2])
    (class, bo) = (zoos.class, zoos.class.enroll("Bo"))
    essay = if is_rewrite { zoos } else { class.assign("Exams") }
    outsiders = [class.teacher, bo.client, signed_in("admin")]
    _ = worlds.secretly(
      owner: ann.client,
      outsiders: outsiders,
      () => ann.client.post_call(essay.typing("Zoos are arks.")),
    )

    for outsider in outsiders {
      ask_about(essay, ann, outsider)
      _ = outsider.post_call(essay.discarding("Zoos are arks."))
      _ = outsider.post_call(essay.typing("Mine."))
    }

    if is_rewrite { essay.mark(ann, [2, 2, 2, 2]) } else { essay.delete() }
  })
}

// ## Redrafts

test "attempt 1's release tells a teacher nothing of the student's marks for attempt 2" {
  set_time_limit(10m)

  // Releasing attempt 2 is meant to tell, so the scene releases attempt 1 again.
  two_worlds.run(play, except: ["POST /_calls/marking/release"], worlds => {
    (essay, ann) = one_result()
    (teacher, redraft) = (essay.class.teacher, essay.ask_to_redraft(ann))
    _ = worlds.secretly_either(
      owner: ann.client,
      outsiders: [teacher],
      () => ann.client.post_call(redraft.handing_in([2, 2, 2, 2])),
      () => ann.client.post_call(redraft.handing_in([3, 4, 3, 2])),
    )

    redraft.mark(ann, [3, 4, 3, 2])
    essay.release(ann)
    ask_about(redraft, ann, teacher)
  })
}

test "nor does it tell the student anything of their teacher's marks for attempt 2" {
  set_time_limit(10m)
  two_worlds.run(play, worlds => {
    (essay, ann) = one_result()
    (teacher, redraft) = (essay.class.teacher, essay.ask_to_redraft(ann))
    redraft.hand_in(ann, [3, 3, 3, 3])
    (same, higher) = (redraft.marking(ann, [2, 2, 2, 2]), redraft.marking(ann, [3, 4, 3, 2]))
    _ = worlds.secretly_either(
      owner: teacher,
      outsiders: [ann.client],
      () => teacher.post_call(same),
      () => teacher.post_call(higher),
    )

    _ = ann.client.send(redraft.changing_marks([3, 3, 3, 3], [3, 4, 3, 2]))
    ask_about(redraft, ann, ann.client)
  })
}

test "a student's classmates can't tell that they've been asked to redraft" {
  set_time_limit(10m)
  two_worlds.run(play, worlds => {
    (essay, ann) = one_result()
    (teacher, bo, cy) = (essay.class.teacher, essay.class.enroll("Bo"), essay.class.enroll("Cy"))
    essay.hand_in(bo, [1, 1, 1, 1])
    essay.mark(bo, [2, 2, 2, 2])
    outsiders = [bo.client, cy.client]
    _ = worlds.secretly(
      owner: teacher,
      outsiders: outsiders,
      () => teacher.post_call(essay.asking_everyone()),
    )
    for outsider in outsiders { ask_about(essay, ann, outsider) }
  })
}

test "neither withdrawing a request nor asking again shows that a redraft has been begun" {
  set_time_limit(10m)
  two_worlds.run(play, worlds => {
    (essay, ann) = one_result()
    (teacher, redraft) = (essay.class.teacher, essay.ask_to_redraft(ann))
    _ = worlds.secretly(
      owner: ann.client,
      outsiders: [teacher],
      () => ann.client.post_call(essay.typing("Zoos are prisons.")),
    )

    teacher.send(redraft.withdrawing(ann))
    ask_about(essay, ann, teacher)
  })
}
