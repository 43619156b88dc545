// Who may see and do what. Queries and mutations get their rows from these functions, and don't
// test the user themselves.
import calls
import server/backend { User }
import server/private_rows { Private }
import ../share/marks { Marksheet, Note }
import ../share/rubric { Rubric }
import ../share/work_text { WorkText }
import ./account
import ./roles { Role }
import ./state {
  class_id_of, student_id_of, Assignment, Class, HandIn, Place, Request, State, TeacherMarks,
  Unfinished, WorkKey,
}

pub type Side = teacher | student

// Someone's place in one class. Only this module can make one, so code that has a Seat has been
// through the check.
pub check Seat { pub readonly class_id: Text, pub readonly user_id: Text, pub readonly side: Side }

fn find_seat(db: State, user: User, class_id: Str) -> Seat? {
  claim if result is some(found) {
    found.class_id == class_id and found.user_id == user.id and match found.side {
      :teacher => db.classes.row(class_id)?.teacher_id == user.id
      :student => db.enrollments.row((class_id, user.id)) == :enrolled
    }
  }

  if db.is_teacher_of(class_id, user.id) {
    if user.role < Role.teacher.rank() { return none }
    return Seat { class_id, user_id: user.id, side: :teacher }
  }

  if db.enrollments.get((class_id, user.id)) != :enrolled { return none }
  Seat { class_id, user_id: user.id, side: :student }
}

// An outsider gets the same answer whether or not the class exists.
pub fn seat(db: State, user: User, class_id: Str) -> Seat {
  find_seat(db, user, class_id) else fail calls.not_found("That isn't one of your classes.")
}

pub fn teacher_seat(db: State, user: User, class_id: Str) -> Seat {
  found = seat(db, user, class_id)
  if found.side is not :teacher { fail calls.forbidden("That's only for the class's teacher.") }
  found
}

pub fn student_seat(db: State, user: User, class_id: Str) -> Seat {
  found = seat(db, user, class_id)
  if found.side is not :student {
    fail calls.forbidden("That's only for the class's students.")
  }

  found
}

// A whole Class has its code, which is for its teacher to give out.
pub fn own_class(db: State, user: User, class_id: Str) -> Class {
  teacher_seat(db, user, class_id).class(db)
}

// The newest class comes first.
pub fn seats(db: State, user: User) -> List<Seat> {
  taught = db.classes.all_with_key(it => it.teacher, user.id).keys()
  joined =
    db.enrollments.all_with_key(it => it.student, user.id).keys().map(((class_id, _)) => class_id)
  (taught + joined).sorted().reversed().filter_map(class_id => find_seat(db, user, class_id))
}

// Returns the id of the class that this code lets the user into.
pub fn class_to_join(db: State, user: User, code: Str) -> Text {
  (class_id, _) = db.classes.find(it => it.join_code, code)
    else fail calls.invalid("No class has that code. Check it with your teacher.", field: "code")
  if db.is_teacher_of(class_id, user.id) {
    fail calls.invalid("You teach that class, so you can't be a student in it.")
  }

  if db.enrollments.get((class_id, user.id)) == :removed {
    fail calls.forbidden("You were removed from that class. Ask its teacher to let you back in.")
  }

  class_id
}

// ## What everyone in a class may see

pub fn Seat.class_name(self, db: State) -> state.Title { @class(db).name }

pub fn Seat.teacher_name(self, db: State) -> Text { account.name_of(db, @class(db).teacher_id) }

pub fn Seat.rubric(self, db: State) -> Rubric { @class(db).rubric }

// By id, in the order that they were set.
pub fn Seat.assignments(self, db: State) -> List<(Text, Assignment)> {
  claim every id: Text {
    db.assignments.row((@class_id, id)) is none or any (listed_id, _) in result { listed_id == id }
  }

  db.assignments.all().under(@class_id).map(row => {
    (_, id) = row.key()
    (id, row.value())
  })
}

pub fn Seat.assignment(self, db: State, id: Str) -> Assignment {
  db.assignments.get((@class_id, id)) else fail calls.not_found("That assignment has been deleted.")
}

fn Seat.class(self, db: State) -> Class {
  db.classes.get(@class_id) else panic("a class is never removed")
}

// ## Work
// A student sees their own, and a teacher sees that of everyone who is still in their class.

fn Seat.covers(self, db: State, key: WorkKey) -> Bool {
  (class_id, _, student_id, _) = key
  class_id == @class_id and match @side {
    :student => student_id == @user_id
    :teacher => db.enrollments.get((class_id, student_id)) == :enrolled
  }
}

// The students whose work the user may see.
pub fn Seat.student_ids(self, db: State) -> List<Text> {
  claim every id: Text {
    result.has(id) == match @side {
      :student => id == @user_id
      :teacher => db.enrollments.row((@class_id, id)) == :enrolled
    }
  }

  if @side is :student { return [@user_id] }
  rows = db.enrollments.all().under(@class_id).to_list()
  prove every ((class_id, id), enrollment) in rows {
    class_id == @class_id and db.enrollments.row((class_id, id)) == enrollment
  }

  prove every id: Text {
    db.enrollments.row((@class_id, id)) is none or any (key, _) in rows { key == (@class_id, id) }
  }

  rows.filter(((_, enrollment)) => enrollment is :enrolled).map((((_, id), _)) => id)
}

// Refuses an assignment that has gone, or a student whose work the user may not see.
pub fn Seat.place(self, db: State, assignment_id: Str, student_id: Str) -> Place {
  _ = @assignment(db, assignment_id)
  found = Place { class_id: @class_id, assignment_id, student_id }
  if not @covers(db, found.key(1)) { fail calls.not_found("That student isn't in this class.") }

  found
}

pub fn Seat.work_key(
  self,
  db: State,
  assignment_id: Str,
  student_id: Str,
  attempt: Int,
) -> WorkKey {
  @place(db, assignment_id, student_id).key(attempt)
}

pub fn Seat.request(self, db: State, key: WorkKey) -> Request? {
  if @covers(db, key) { db.requests.get(key) } else { none }
}

pub fn Seat.hand_in(self, db: State, key: WorkKey) -> HandIn? {
  if @covers(db, key) { db.hand_ins.get(key) } else { none }
}

pub fn Seat.text(self, db: State, key: WorkKey) -> WorkText? {
  claim if result is not none {
    student_id_of(key) == @user_id or (@side is :teacher and class_id_of(key) == @class_id)
  }

  if @covers(db, key) { opened(db.texts.get(key)) } else { none }
}

pub fn Seat.self_marks(self, db: State, key: WorkKey) -> Marksheet? {
  claim if result is not none {
    student_id_of(key) == @user_id
      or (@side is :teacher
        and class_id_of(key) == @class_id
        and db.hand_ins.row(key)?.stage == :released)
  }

  if @sees_marks_by(:student, db, key) { opened(db.self_marks.get(key))?.sheet } else { none }
}

pub fn Seat.teacher_marks(self, db: State, key: WorkKey) -> TeacherMarks? {
  claim if result is not none {
    (@side is :teacher and class_id_of(key) == @class_id)
      or (student_id_of(key) == @user_id and db.hand_ins.row(key)?.stage == :released)
  }

  if @sees_marks_by(:teacher, db, key) { opened(db.teacher_marks.get(key)) } else { none }
}

// Each side always sees its own marks, and the other's once they're released.
fn Seat.sees_marks_by(self, marker: Side, db: State, key: WorkKey) -> Bool {
  @covers(db, key) and (@side == marker or db.stage(key) == :released)
}

// Not even their teacher may read this.
pub fn Seat.own_reminder(self, db: State) -> Note {
  opened(db.reminders.get((@class_id, @user_id))) else ""
}

// ## What a student keeps even without a place in the class

pub fn own_unfinished(db: State, user: User, class_id: Str, assignment_id: Str) -> Unfinished {
  opened(db.unfinished.get((user.id, class_id, assignment_id)))
    else Unfinished { saved: calls.SavedText {}, exists: false }
}

pub fn own_save_count(db: State, user: User, kind: Str, day: Int) -> Int {
  counted = opened(db.save_counts.get((user.id, kind))) else return 0
  if counted.day == day { counted.count } else { 0 }
}

// Returns none unless they're still in the class.
pub fn assignment_title(db: State, user: User, class_id: Str, assignment_id: Str) -> Text? {
  found = try find_seat(db, user, class_id)
  Text((try db.assignments.get((found.class_id, assignment_id))).title)
}

// main.stet lists the functions that may use this.
fn opened<T: Copy + Owned>(stored: Private<T>?) -> T? {
  row = try stored
  copy try row.read(private_rows.read_as(row.owner))
}
