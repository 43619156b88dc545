// The tests that `State.rules` puts to changes of classes, enrollments and assignments.
part of state

fn Change.leaves_classes_alone(self) -> Bool {
  @after.classes.all_changes(@before.classes, (_, _, _) => false)
}

fn Change.is_to_own_classes(self) -> Bool {
  @after.classes.all_changes(@before.classes, (_, was, now) => {
    (was is none or was?.teacher_id == @by) and now?.teacher_id == @by
  })
}

fn Change.enrolls_properly(self) -> Bool {
  @after.enrollments.all_changes(@before.enrollments, (key, was, now) => {
    (class_id, student_id) = key
    if now is none { return false }  // The code would let them back in.
    is_teacher = @before.is_teacher_of(class_id, @by)
    if was is none { student_id == @by and not is_teacher } else { is_teacher }
  })
}

fn Change.is_to_own_assignments(self) -> Bool {
  @after.assignments.all_changes(
    @before.assignments,
    ((class_id, _), _, _) => @before.is_teacher_of(class_id, @by),
  )
}
