// The tests that `State.rules` puts every change to.
part of state

// `by` is the id of the user who made the change.
type Change { before: read State, after: read State, by: Text }

// ## Classes

fn Change.leaves_classes_alone(self) -> Bool {
  @after.classes.all_changes(@before.classes, (_, _, _) => false)
}

fn Change.is_to_own_classes(self) -> Bool {
  @after.classes.all_changes(@before.classes, (_, was, now) => {
    (was is none or was?.teacher_id == @by) and now?.teacher_id == @by
  })
}
