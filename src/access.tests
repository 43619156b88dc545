import calls { Edit }
import server/access_test { Customer }
import server/scenarios { anonymous }
import server/two_worlds
import ../share/work_text { WorkText }
import ./classes
import ./helpers/accounts { invited, joined, signed_in }
import ./helpers/school { new_class, TestClass, TestStudent }
import ./main { play }
import ./people
import ./roster
import ./work

// These two find each export by themselves. They fail if someone can see or change what's
// another's, or use what's above their role.
test "each route keeps classes apart" with scenarios {
  set_time_limit(5m)
  access_test.run(play, set_up_class, [
    // A code works for whoever has it, so the test's leaver would join the teacher's other classes,
    // and rightly still see those. classes.tests and roster.tests try this route.
    :untested("/_calls/classes/join"),
    // A removed student keeps their own texts. writing.tests checks that they get nothing else.
    :outlives_removal("/_calls/unfinished/*"),
    :untested("/_calls/account/* /_calls/reset/* /_calls/people/*"),  // The next test has these.
  ])
}

test "each route keeps accounts apart" with scenarios {
  set_time_limit(5m)
  access_test.run(play, set_up_users, [
    :shared("/_calls/account/join"),
    :shared("/_calls/reset/*"),
    // The test above has these.
    :untested(
      "/_calls/* except /_calls/account/* /_calls/reset/* /_calls/people/* /_calls/session /_calls/sign_out"
    ),
  ])
}

// The test above lets a `:shared` route send anything. This one plays a scene twice, changing only
// a secret, and fails if any route then sends an outsider something different.
test "only staff can tell what a member's email address is" with scenarios {
  set_time_limit(5m)
  two_worlds.run(play, worlds => {
    (admin, (bo, _)) = (signed_in("admin"), invited("bo"))
    _ = worlds.secretly_either(
      owner: admin,
      outsiders: [bo, anonymous()],
      () => admin.post_call(Server.people.invite("Ann", "ann@example.com", :student)),
      () => admin.post_call(Server.people.invite("Ann", "amy@example.com", :student)),
    )
  })
}

// List what a lower role may use after `except`, so that a route that's added later is refused too.
const only_for_admins = """
  /_calls/people/* except /_calls/people/list /_calls/people/invite /_calls/people/withdraw
  """

// A student may use only these, so a route that's added later has to refuse them or be listed.
const only_for_teachers = """
  /_calls/* except /_calls/account/* /_calls/reset/* /_calls/session /_calls/sign_out
  /_calls/classes/mine /_calls/classes/one /_calls/classes/join /_calls/rubrics/of_class
  /_calls/assignments/list /_calls/assignments/one /_calls/work/* /_calls/results/released
  /_calls/reminders/* /_calls/unfinished/*
  """

// This is called for each of two classes, on one server.
fn set_up_class(name: Str) -> Customer {
  class =
    new_class(teacher_name: name, name: classes.Title.of("{name}'s class") else panic("it's short"))
  (student, leaver) = (class.enroll("student-{name}"), class.enroll("left-{name}"))
  classmate = class.enroll("classmate-{name}")
  add_work_at_each_stage(class, student, name)
  add_redraft(class, classmate)
  Customer {
    people: [class.teacher, student.client],
    refused: [(student.client, only_for_teachers)],
    leavers: [
      (leaver.client, class.teacher.new_call(Server.roster.set_removed(class.id, leaver.id, true))),
    ],
  }
}

// The test takes these requests as its examples. The student can only try a call that works once,
// such as a first save of marks, if it follows all of their own. So the marking comes last.
fn add_work_at_each_stage(class: TestClass, student: TestStudent, name: Str) {
  class.assign("A mistake").delete()
  text = WorkText.of("An essay for {name}") else panic("it's short")
  essays = work.Stage.all.map(stage => (stage, class.assign("Zoos")))
  for (stage, essay) in essays {
    essay.hand_in(student, [1, 2, 3, 4], text: text)
    _ = student.client.send(essay.changing_marks([1, 2, 3, 4], [1, 2, 3, 4]))
    _ = student.client.send(Server.work.change_text(class.id, essay.id, 1, Edit.of(text, text)))
    _ = essay.as_seen_by(student)
    student.client.send(essay.typing("A rewrite for {name}"))
    if stage is :released {
      student.client.send(essay.discarding(essay.unfinished(student).text))
    }
  }

  for (stage, essay) in essays {
    if stage is not :handed_in { essay.mark(student, [2, 2, 2, 2]) }
    if stage is :released {
      essay.release(student)
      class.teacher.send(essay.ask_to_redraft(student).withdrawing(student))
    }
  }
}

// This is a classmate's, since a redraft can only be handed in after a save of marks.
fn add_redraft(class: TestClass, classmate: TestStudent) {
  essay = class.assign("Exams")
  essay.finish(classmate, own: [1, 2, 3, 4], given: [2, 2, 2, 2])
  _ = class.teacher.send(essay.asking_everyone())
  essay.next_attempt().hand_in(classmate, [1, 2, 3, 4])
}

// This is called for each of two users, on one server.
fn set_up_users(name: Str) -> Customer {
  (user, signed_out, admin) = (joined(name), joined("old-{name}"), signed_in("admin"))
  expect signed_out.post("/_calls/sign_out", "").status() == 204
  ((clerk, _), (leaver, leaver_id)) =
    (invited("clerk-{name}", :teacher), invited("left-{name}", :teacher))
  Customer {
    people: [user],
    staff: [copy admin, copy clerk],  // They may see every user's data.
    staff_only: ["/_calls/people/*"],
    refused: [(signed_out, "/_calls/account/my_name"), (clerk, only_for_admins)],
    leavers: [(leaver, admin.new_call(Server.people.set_disabled(leaver_id, true)))],
  }
}
