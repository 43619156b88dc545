// The proofs cover the queries that they name. These play a scene twice, with only a secret
// changed, and then try every route, failing if an outsider is sent anything different.
import calls { Edit }
import server/scenarios
import server/two_worlds
import ./account { signed_in }
import ./main { play }
import ./school { one_hand_in }

with scenarios

test "before release, nobody else can tell what a student's marks are, or that they've changed" {
  set_time_limit(10m)
  two_worlds.run(play, except: ["POST /_calls/marking/release"], worlds => {
    (essay, ann) = one_hand_in([2, 2, 2, 2])
    (teacher, bo) = (essay.class.teacher, essay.class.enroll("Bo"))
    _ = worlds.secretly(
      owner: ann.client,
      outsiders: [teacher, bo.client],
      () => ann.client.post_call(essay.changing_marks([2, 2, 2, 2], [4, 3, 1, 4])),
    )

    essay.mark(ann, [2, 2, 2, 2])
    _ = essay.as_teacher_sees(ann)
    _ = bo.client.post_call(essay.changing_marks([2, 2, 2, 2], [1, 1, 1, 1]))
  })
}

test "before release, nobody else can tell what a teacher's marks are" {
  set_time_limit(10m)
  two_worlds.run(play, worlds => {
    (essay, ann) = one_hand_in([2, 2, 2, 2])
    teacher = essay.class.teacher
    essay.mark(ann, [2, 2, 2, 2])
    (marking_again, releasing) = (essay.marking(ann, [4, 3, 1, 4]), essay.releasing([ann]))
    _ = worlds.secretly(
      owner: teacher,
      outsiders: [ann.client],
      () => teacher.post_call(marking_again),
    )

    // The first two hold a guess at the marks, which is right in just one of the worlds.
    _ = ann.client.post_call(marking_again)
    _ = ann.client.post_call(releasing)
    _ = ann.client.post_call(essay.changing_marks([2, 2, 2, 2], [4, 3, 1, 4]))
    _ = ann.client.post_call(Server.marking.work_of(essay.class.id, essay.id, ann.id))
  })
}

test "even after release, nobody else can tell what a student's note is, or that there is one" {
  set_time_limit(10m)
  two_worlds.run(play, worlds => {
    (essay, ann) = one_hand_in([2, 2, 2, 2])
    (class, bo) = (essay.class, essay.class.enroll("Bo"))
    essay.mark(ann, [2, 2, 2, 2])
    essay.release(ann)
    outsiders = [class.teacher, bo.client, signed_in("admin")]
    _ = worlds.secretly(
      owner: ann.client,
      outsiders: outsiders,
      () => ann.client.post_call(Server.reminders.change(class.id, Edit.of("", "Plan first."))),
    )

    for outsider in outsiders {
      _ = outsider.post_call(Server.marking.work_of(class.id, essay.id, ann.id))

      // An edit says what it replaces, and each of these guesses is right in just one world.
      guesses: List<Note> = ["Plan first.", ""]
      for guess in guesses {
        _ = outsider.post_call(Server.reminders.change(class.id, Edit.of(guess, "Mine.")))
      }
    }
  })
}
