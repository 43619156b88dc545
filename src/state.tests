// These tests break each rule in `State.rules` on purpose. The mutations never do, so nothing else
// would notice if a rule were weakened or removed.
import ../share/marks { Level }
import ../share/marksheets { sheet_of }
import ./templates

const zoos = Assignment { title: "Zoos", instructions: "", due: none }

// The sample's work was handed in yesterday, and each change is made today.
const yesterday = Moment.epoch()
const today = yesterday + 24h

// Tess teaches English to Ann and Bo, and has removed Cy.
fn sample_state() -> State {
  var db = State {}
  db.classes.insert("english", class_of("tess"))
  for id in ["ann", "bo"] { db.enrollments.insert(("english", id), :enrolled) }
  db.enrollments.insert(("english", "cy"), :removed)
  db.assignments.insert(("english", "zoos"), zoos)
  for stage in Stage.all {
    db.assignments.insert(("english", stage.name), zoos)
    add_work(edit db, anns(stage), stage, at: yesterday)
  }

  // Ann has also had three attempts released on Exams, and been asked to redraft Phones.
  for id in ["exams", "phones"] { db.assignments.insert(("english", id), zoos) }
  for key in [exams(1), exams(2), exams(3), phones(1)] {
    add_work(edit db, key, :released, at: yesterday)
  }

  for key in [exams(2), exams(3), phones(2)] { ask(edit db, key) }

  set_unfinished(edit db, "Zoos are")
  db
}

fn set_unfinished(edit db: State, text: Text) {
  row = Unfinished { saved: SavedText { text }, exists: true }
  db.unfinished.put(("ann", "english", "zoos"), Private("ann", row))
}

// Ann has a piece of work at each stage, and nobody has handed in Zoos.
fn anns(stage: Stage) -> WorkKey { ("english", stage.name, "ann", 1) }

fn exams(attempt: Int) -> WorkKey { ("english", "exams", "ann", attempt) }

fn phones(attempt: Int) -> WorkKey { ("english", "phones", "ann", attempt) }

fn redraft_of(key: WorkKey) -> WorkKey {
  (class_id, assignment_id, student_id, attempt) = key
  (class_id, assignment_id, student_id, attempt + 1)
}

fn ask(edit db: State, key: WorkKey, due: Moment? = none) { db.requests.put(key, Request { due }) }

fn add_work(edit db: State, key: WorkKey, stage: Stage, at: Moment = today) {
  db.hand_ins.put(key, HandIn { at, revision: 1, stage })
  db.texts.put(key, Private(student_id_of(key), "My essay."))
  set_self_marks(edit db, key, [1, 1, 1, 1])
  if stage is not :handed_in { set_teacher_marks(edit db, key, [1, 1, 1, 1]) }
}

fn set_stage(edit db: State, key: WorkKey, stage: Stage) {
  db.hand_ins.put(key, HandIn { at: yesterday, revision: 1, stage })
}

fn restamp(edit db: State, key: WorkKey, at: Moment, revision: Int) {
  _ = db.hand_ins.update(key, hand_in => { (hand_in.at, hand_in.revision) = (at, revision) })
}

fn rewrite(edit db: State, key: WorkKey, at: Moment, revision: Int) {
  db.texts.put(key, Private(student_id_of(key), "Better."))
  restamp(edit db, key, at, revision)
}

fn set_self_marks(edit db: State, key: WorkKey, levels: [Level]) {
  db.self_marks.put(key, Private(student_id_of(key), SelfMarks { sheet: sheet_of(levels) }))
}

fn set_teacher_marks(edit db: State, key: WorkKey, levels: [Level]) {
  db.teacher_marks.put(key, Private("tess", TeacherMarks { sheet: sheet_of(levels), comment: "" }))
}

fn class_of(teacher_id: Str) -> Class {
  Class { name: "English", teacher_id, join_code: teacher_id, rubric: templates.essay }
}

// Returns the first rule that the edit breaks, or "" if it's allowed. Tess and Uma are teachers.
fn broken_by(user_id: Str, make_edit: fn(edit State)) -> Text {
  role: Role = if user_id is "tess" | "uma" { :teacher } else { :student }
  before = sample_state()
  var after = copy before, tx = saved_state.fake_tx(user_id, today, role.rank())
  make_edit(edit after)
  saved_state.run_rules(before, after, edit tx)
  if tx.broken_rule is some(rule) { "{rule.text()}" } else { "" }
}

test "only staff can set someone else's name" {
  rule = "only staff can set someone else's name"
  expect broken_by(each("ann", "tess"), db => db.names.put("ann", "Ann")) == ""
  expect broken_by("bo", db => db.names.put("ann", "Ann")) == rule
}

test "only a teacher can have a class" {
  rule = "only a teacher can have a class"
  expect broken_by("uma", db => db.classes.put("new", class_of("uma"))) == ""
  expect broken_by("ann", db => db.classes.put("new", class_of("ann"))) == rule
}

test "only its teacher can change a class" {
  rule = "only its teacher can change a class"
  expect broken_by(each("tess", "uma"), db => db.classes.put("english", class_of("uma"))) == rule
  expect broken_by("uma", db => db.classes.remove("english")) == rule
}

test "students join by themselves, and only their teacher removes them or lets them back in" {
  rule = "students join by themselves, and only their teacher removes them or lets them back in"
  expect broken_by("di", db => db.enrollments.put(("english", "di"), :enrolled)) == ""
  expect broken_by("tess", db => db.enrollments.put(("english", "cy"), :enrolled)) == ""
  expect broken_by("tess", db => db.enrollments.put(("english", "di"), :enrolled)) == rule
  expect broken_by("tess", db => db.enrollments.put(("english", "tess"), :enrolled)) == rule
  expect broken_by("cy", db => db.enrollments.put(("english", "cy"), :enrolled)) == rule
  expect broken_by("uma", db => db.enrollments.put(("english", "ann"), :removed)) == rule
  expect broken_by(each("cy", "tess"), db => db.enrollments.remove(("english", "cy"))) == rule
}

test "only a class's teacher sets its assignments" {
  rule = "only a class's teacher sets its assignments"
  expect broken_by("tess", db => db.assignments.put(("english", "new"), zoos)) == ""
  expect broken_by(each("ann", "uma"), db => db.assignments.put(("english", "new"), zoos)) == rule
}

test "a rubric's qualities and levels are fixed once work is handed in" {
  rule = "a rubric's qualities and levels are fixed once work is handed in"
  changed = Class { ..class_of("tess"), rubric: templates.lab_report }
  expect broken_by("tess", db => db.classes.put("english", changed)) == rule
}

test "work is never deleted, nor its assignment" {
  rule = "work is never deleted, nor its assignment"
  expect broken_by("tess", db => db.assignments.remove(("english", "zoos"))) == ""
  expect broken_by("tess", db => db.assignments.remove(("english", "marked"))) == rule
  expect broken_by(each("ann", "tess"), db => db.hand_ins.remove(anns(:released))) == rule
}

test "students hand in their own work, with their marks" {
  rule = "students hand in their own work, with their marks"
  expect broken_by("bo", db => add_work(edit db, ("english", "zoos", "bo", 1), :handed_in)) == ""
  expect broken_by("ann", db => add_work(edit db, ("english", "zoos", "bo", 1), :handed_in)) == rule
  expect broken_by("cy", db => add_work(edit db, ("english", "zoos", "cy", 1), :handed_in)) == rule
  expect broken_by("bo", db => add_work(edit db, ("english", "gone", "bo", 1), :handed_in)) == rule
  expect broken_by("bo", db => set_stage(edit db, ("english", "zoos", "bo", 1), :handed_in)) == rule
}

test "only its student changes a text, and not once it's marked" {
  rule = "only its student changes a text, and not once it's marked"
  (user_id, stage) =
    (each("ann", "bo", "tess"), each(Stage.handed_in, Stage.marked, Stage.released))
  if user_id == "ann" and stage is :handed_in {
    expect broken_by(user_id, db => rewrite(edit db, anns(stage), today, 2)) == ""
  } else {
    expect broken_by(user_id, db => db.texts.put(anns(stage), Private("ann", "Better."))) == rule
  }

  expect broken_by("ann", db => rewrite(edit db, anns(:marked), today, 2)) == rule
}

test "a changed text gets a later revision" {
  expect broken_by("ann", db => rewrite(edit db, anns(:handed_in), today, each(0, 1)))
    == "a changed text gets a later revision"
}

test "work can't be backdated or postdated" {
  rule = "a hand-in's time and revision are those of its latest text"
  at = each(yesterday, today - 1ms, today + 1ms)
  expect broken_by("ann", db => rewrite(edit db, anns(:handed_in), at, 2)) == rule
  expect broken_by("bo", db => add_work(edit db, ("english", "zoos", "bo", 1), :handed_in, at: at))
    == rule
}

test "without a new text, a hand-in keeps its time and revision at every stage" {
  rule = "a hand-in's time and revision are those of its latest text"
  key = anns(each(Stage.handed_in, Stage.marked, Stage.released))
  expect broken_by("ann", db => restamp(edit db, key, today, 1)) == rule
  expect broken_by("ann", db => restamp(edit db, key, yesterday, each(0, 2))) == rule
}

test "students choose their own marks, which fit the rubric and are fixed at release" {
  expect broken_by("ann", db => set_self_marks(edit db, anns(:marked), [2, 2, 2, 2])) == ""
  expect broken_by(each("bo", "tess"), db => set_self_marks(edit db, anns(:marked), [2, 2, 2, 2]))
    == "students choose their own marks"
  expect broken_by("ann", db => set_self_marks(edit db, anns(:marked), [2, 2, 2, 5]))
    == "marks fit the rubric"
  expect broken_by("ann", db => set_self_marks(edit db, anns(:released), [2, 2, 2, 2]))
    == "released marks are fixed"
}

// The rubric is only fixed by a hand-in, so marks without one could be left not fitting it.
test "a student's marks are only saved with their work, and neither is taken away" {
  rule = "students choose their own marks"
  expect broken_by("bo", db => set_self_marks(edit db, ("english", "zoos", "bo", 1), [2, 2, 2, 2]))
    == rule
  expect broken_by("ann", db => db.self_marks.remove(anns(:handed_in))) == rule
  expect broken_by("ann", db => db.texts.remove(anns(:handed_in)))
    == "only its student changes a text, and not once it's marked"
}

test "only the class's teacher marks and releases" {
  (rule, other) = ("only the class's teacher marks and releases", each("ann", "uma"))
  expect broken_by("tess", db => set_stage(edit db, anns(:marked), :released)) == ""
  expect broken_by(other, db => set_stage(edit db, anns(:marked), :released)) == rule
  expect broken_by(other, db => set_teacher_marks(edit db, anns(:marked), [4, 4, 4, 4])) == rule
}

test "a teacher's marks fit the rubric, and are fixed at release" {
  expect broken_by("tess", db => set_teacher_marks(edit db, anns(:marked), [2, 2, 2, 2])) == ""
  expect broken_by("tess", db => set_teacher_marks(edit db, anns(:marked), [2]))
    == "marks fit the rubric"
  expect broken_by("tess", db => set_teacher_marks(edit db, anns(:released), [2, 2, 2, 2]))
    == "released marks are fixed"
}

test "work is marked before it's released, and neither is undone" {
  rule = "work is marked before it's released, and neither is undone"
  expect broken_by("tess", db => set_stage(edit db, anns(:handed_in), each(:marked, :released)))
    == rule
  expect broken_by("tess", db => set_stage(edit db, anns(:marked), :handed_in)) == rule
  expect broken_by("tess", db => set_stage(edit db, anns(:released), each(:handed_in, :marked)))
    == rule
  expect broken_by("tess", db => set_teacher_marks(edit db, anns(:handed_in), [2, 2, 2, 2])) == rule
}

test "only the class's teacher asks for a redraft, or withdraws that" {
  user_id = each("tess", "uma", "ann")
  expected = if user_id == "tess" { "" } else { "only the class's teacher asks for a redraft" }
  expect broken_by(user_id, db => ask(edit db, redraft_of(anns(:released)))) == expected
  expect broken_by(user_id, db => db.requests.remove(phones(2))) == expected
}

test "a second or third attempt is asked for after a release, and that's fixed once it's handed in" {
  rule =
    "a second or third attempt is asked for after a release, and that's fixed once it's handed in"
  for key in [redraft_of(anns(:handed_in)), redraft_of(anns(:marked)), phones(3), exams(4)] {
    expect broken_by("tess", db => ask(edit db, key)) == rule
  }

  expect broken_by("tess", db => ask(edit db, ("english", "zoos", "ann", each(1, 2)))) == rule
  expect broken_by("tess", db => ask(edit db, exams(3), due: today)) == rule
  expect broken_by("tess", db => db.requests.remove(exams(3))) == rule
}

test "a redraft has to be asked for" {
  expect broken_by("ann", db => add_work(edit db, phones(2), :handed_in)) == ""
  for key in [redraft_of(anns(:released)), phones(0), phones(3), exams(4)] {
    expect broken_by("ann", db => add_work(edit db, key, :handed_in))
      == "a redraft has to be asked for"
  }
}

// An earlier rule stops each of these first, so this asks the rule itself.
test "a released attempt never changes" {
  before = sample_state()
  var after = copy before
  match each("text", "time", "release", "own marks", "given marks") {
    "text" => after.texts.put(phones(1), Private("ann", "Better."))
    "time" => restamp(edit after, phones(1), today, 1)
    "release" => set_stage(edit after, phones(1), :marked)
    "own marks" => set_self_marks(edit after, phones(1), [2, 2, 2, 2])
    else => set_teacher_marks(edit after, phones(1), [2, 2, 2, 2])
  }

  expect not Change { before, after, by: "ann", at: today }.leaves_released_attempts_alone()
}

test "students write their own reminders" {
  user_id = each("ann", "bo", "tess")
  expected = if user_id == "ann" { "" } else { "students write their own reminders" }
  expect broken_by(user_id, db => db.reminders.put(("english", "ann"), Private("ann", "Plan.")))
    == expected
}

test "only its author changes an unfinished text" {
  rule = "only its author changes an unfinished text"
  user_id = each("ann", "bo", "tess", "")
  expect broken_by(user_id, db => set_unfinished(edit db, ""))
    == if user_id == "ann" { "" } else { rule }
  expect broken_by(user_id, db => db.unfinished.remove(("ann", "english", "zoos"))) == rule
}

test "only a student's own saves count against them" {
  (user_id, row) = (each("ann", "bo", "tess"), Private("ann", SaveCount { day: 1, count: 1 }))
  expected = if user_id == "ann" { "" } else { "only a student's own saves count against them" }
  expect broken_by(user_id, db => db.save_counts.put(("ann", "change"), row)) == expected
}
