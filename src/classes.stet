// Starting a class, joining one, and listing the ones that someone is in.
import calls { Edit }
import server/backend { Staff, Tx, User }
import ../share/rubric { Rubric }
import ./access { Seat }
import ./assignments { Counts }
import ./join_codes
import ./state { Class, State }

pub type Side = access.Side
pub type Title = state.Title

pub data ClassSummary { id: Text, name: Title, teacher_name: Text, side: Side }

fn ClassSummary.new(db: State, seat: Seat) -> ClassSummary {
  ClassSummary {
    id: seat.class_id,
    name: seat.class_name(db),
    teacher_name: seat.teacher_name(db),
    side: seat.side,
  }
}

// `to_do` is how many pieces of work the user has yet to hand in, or to mark.
pub data ListedClass { class: ClassSummary, to_do: Int }

export query mine(user: User, db: State) -> List<ListedClass> {
  access.seats(db, user).map(seat => {
    counts = seat.assignments(db).map(((id, _)) => Counts(db, seat, id))
    to_do =
      counts.sum(it => if seat.side is :teacher { it.handed_in } else { it.missing + it.asked })
    ListedClass { class: ClassSummary(db, seat), to_do }
  })
}

export query one(user: User, db: State, class_id: Text) -> ClassSummary {
  ClassSummary(db, access.seat(db, user, class_id))
}

export mutation start(_: Staff, edit db: State, edit tx: Tx, name: Title, rubric: Rubric) -> Text {
  (id, join_code) = (tx.new_id(), join_codes.from_seed(tx.new_id()))
  db.classes.insert(id, Class { name, teacher_id: tx.user_id, join_code, rubric })
  id
}

export query code_to_join(user: User, db: State, class_id: Text) -> Text {
  join_codes.shown(access.own_class(db, user, class_id).join_code)
}

export mutation replace_code(user: User, edit db: State, edit tx: Tx, class_id: Text) {
  class = access.own_class(db, user, class_id)
  db.classes.put(class_id, Class { ..class, join_code: join_codes.from_seed(tx.new_id()) })
}

export mutation rename(user: User, edit db: State, class_id: Text, name: Edit<Title>) -> Title {
  var class = access.own_class(db, user, class_id)
  class.name = name.over(class.name)
  db.classes.put(class_id, class)
  class.name
}

// Returns the class's id.
export mutation join(user: User, edit db: State, code: Text) -> Text {
  class_id = access.class_to_join(db, user, join_codes.from_typed(code))
  db.enrollments.put((class_id, user.id), :enrolled)
  class_id
}
