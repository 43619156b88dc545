// Starting a class, and listing the ones that someone is in.
import server/backend { Staff, Tx, User }
import ./access
import ./state { Class, State }

pub type Title = state.Title

pub data ClassCard { key id: Text, name: Text }

// The newest class comes first.
export query mine(user: User, db: State) -> List<ClassCard> {
  access.classes(db, user).reversed().map(((id, class)) => ClassCard { id, name: class.name })
}

export mutation start(_: Staff, edit db: State, edit tx: Tx, name: Title) -> Text {
  id = tx.new_id()
  db.classes.insert(id, Class { name, teacher_id: tx.user_id })
  id
}
