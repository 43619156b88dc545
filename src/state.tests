// These tests break each rule in `State.rules` on purpose. The mutations never do, so nothing else
// would notice if a rule were weakened or removed.
import ./templates

const zoos = Assignment { title: "Zoos", instructions: "", due: none }

// Tess teaches English to Ann and Bo, and has removed Cy.
fn sample_state() -> State {
  var db = State {}
  db.classes.insert("english", class_of("tess"))
  for id in ["ann", "bo"] { db.enrollments.insert(("english", id), :enrolled) }
  db.enrollments.insert(("english", "cy"), :removed)
  db.assignments.insert(("english", "zoos"), zoos)
  db
}

fn class_of(teacher_id: Str) -> Class {
  Class { name: "English", teacher_id, join_code: teacher_id, rubric: templates.essay }
}

// Returns the first rule that the edit breaks, or "" if it's allowed. Tess and Uma are teachers.
fn broken_by(user_id: Str, make_edit: fn(edit State)) -> Text {
  role: Role = if user_id is "tess" | "uma" { :teacher } else { :student }
  before = sample_state()
  var after = copy before, tx = saved_state.fake_tx(user_id, Moment.epoch(), role.rank())
  make_edit(edit after)
  saved_state.run_rules(before, after, edit tx)
  if tx.broken_rule is some(rule) { "{rule.text()}" } else { "" }
}

test "only staff can set someone else's name" {
  rule = "only staff can set someone else's name"
  expect broken_by(each("ann", "tess"), db => db.names.put("ann", "Ann")) == ""
  expect broken_by("bo", db => db.names.put("ann", "Ann")) == rule
}

test "only a teacher can have a class" {
  rule = "only a teacher can have a class"
  expect broken_by("uma", db => db.classes.put("new", class_of("uma"))) == ""
  expect broken_by("ann", db => db.classes.put("new", class_of("ann"))) == rule
}

test "only its teacher can change a class" {
  rule = "only its teacher can change a class"
  expect broken_by(each("tess", "uma"), db => db.classes.put("english", class_of("uma"))) == rule
  expect broken_by("uma", db => db.classes.remove("english")) == rule
}

test "students join by themselves, and only their teacher removes them or lets them back in" {
  rule = "students join by themselves, and only their teacher removes them or lets them back in"
  expect broken_by("di", db => db.enrollments.put(("english", "di"), :enrolled)) == ""
  expect broken_by("tess", db => db.enrollments.put(("english", "cy"), :enrolled)) == ""
  expect broken_by("tess", db => db.enrollments.put(("english", "di"), :enrolled)) == rule
  expect broken_by("tess", db => db.enrollments.put(("english", "tess"), :enrolled)) == rule
  expect broken_by("cy", db => db.enrollments.put(("english", "cy"), :enrolled)) == rule
  expect broken_by("uma", db => db.enrollments.put(("english", "ann"), :removed)) == rule
}

test "only a class's teacher sets its assignments" {
  rule = "only a class's teacher sets its assignments"
  expect broken_by("tess", db => db.assignments.put(("english", "new"), zoos)) == ""
  expect broken_by(each("ann", "uma"), db => db.assignments.put(("english", "new"), zoos)) == rule
}
