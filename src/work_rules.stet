// The tests that `State.rules` puts to changes of work and marks.
part of state

// Marking and releasing leave the time and the revision alone, so a change to those is a hand-in.
fn Change.hands_in_own_work(self) -> Bool {
  @after.hand_ins.all_changes(@before.hand_ins, (key, was, now) => {
    (class_id, assignment_id, student_id, _) = key
    if was?.at == now?.at and was?.revision == now?.revision { return true }
    student_id == @by
      and @before.enrollments.get((class_id, student_id)) == :enrolled
      and @after.assignments.has((class_id, assignment_id))
      and (was is not none or (@after.texts.has(key) and @after.self_marks.has(key)))
  })
}

fn Change.edits_own_unmarked_text(self) -> Bool {
  @after.texts.all_changes(@before.texts, (key, _, now) => {
    student_id_of(key) == @by and now is not none and @after.stage(key) == :handed_in
  })
}

// A teacher's marks name the revision that they read, so no two texts may share one.
fn Change.revises_changed_texts(self) -> Bool {
  @after.texts.all_changes(@before.texts, (key, _, _) => {
    @after.hand_ins.get(key) is some(now)
      and now.revision > (@before.hand_ins.get(key)?.revision else 0)
  })
}

// A marked text can't change, so this also fixes the time and the revision of marked work.
fn Change.dates_work_by_its_text(self) -> Bool {
  @after.texts.all_changes(@before.texts, (key, _, _) => @after.hand_ins.get(key)?.at == @at)
    and @after.hand_ins.all_changes(@before.hand_ins, (key, was, now) => {
      if was is none { return now?.at == @at }
      (was?.at == now?.at and was?.revision == now?.revision)
        or @before.saved_text(key) != @after.saved_text(key)
    })
}

fn State.saved_text(self, key: WorkKey) -> WorkText? {
  row = try @texts.get(key)
  copy try row.read(private_rows.read_as(row.owner))
}

fn Change.is_to_own_self_marks(self) -> Bool {
  @after.self_marks.all_changes(
    @before.self_marks,
    (key, was, now) => student_id_of(key) == @by
      and now is not none
      and (was is not none or @after.hand_ins.has(key)),
  )
}

fn Change.marks_own_class(self) -> Bool {
  @after.teacher_marks.all_changes(
    @before.teacher_marks,
    (key, _, _) => @before.is_teacher_of(class_id_of(key), @by),
  )
    and @after.hand_ins.all_changes(@before.hand_ins, (key, was, now) => {
      now?.stage == (was?.stage else :handed_in) or @before.is_teacher_of(class_id_of(key), @by)
    })
}

fn Change.moves_work_forward(self) -> Bool {
  @after.hand_ins.all_changes(@before.hand_ins, (key, was, now) => {
    was?.stage == now?.stage or match now?.stage {
      some(:handed_in) => was is none
      some(:marked) => was?.stage == :handed_in and @after.teacher_marks.has(key)
      some(:released) => @before.teacher_marks.has(key)
      none => false
    }
  })
    and @after.teacher_marks.all_changes(@before.teacher_marks, (key, _, _) => {
      @after.stage(key) is some(:marked | :released)
    })
}

fn Change.leaves_released_marks_alone(self) -> Bool {
  @after.self_marks.all_changes(@before.self_marks, (key, _, _) => @before.stage(key) != :released)
    and @after.teacher_marks.all_changes(
      @before.teacher_marks,
      (key, _, _) => @before.stage(key) != :released,
    )
}

fn Change.keeps_work(self) -> Bool {
  @after.hand_ins.all_changes(@before.hand_ins, (_, _, now) => now is not none)
    and @after.assignments.all_changes(@before.assignments, (key, _, now) => {
      now is not none or @after.hand_ins.count_under(key) == 0
    })
}

fn Change.keeps_used_rubrics(self) -> Bool {
  @after.classes.all_changes(@before.classes, (class_id, was, now) => {
    (some(old_class), some(new_class)) = (was, now) else return true
    old_class.rubric.outline() == new_class.rubric.outline()
      or @after.hand_ins.count_under(class_id) == 0
  })
}

fn Change.saves_marks_that_fit(self) -> Bool {
  @after.self_marks.all_changes(@before.self_marks, (key, _, now) => {
    now is some(row) and @fits(key, row.read(private_rows.read_as(row.owner))?.sheet)
  })
    and @after.teacher_marks.all_changes(@before.teacher_marks, (key, _, now) => {
      now is some(row) and @fits(key, row.read(private_rows.read_as(row.owner))?.sheet)
    })
}

fn Change.fits(self, key: WorkKey, sheet: Marksheet?) -> Bool {
  sheet is some(marks)
    and @after.classes.get(class_id_of(key)) is some(class)
    and marks.fits(class.rubric)
}

fn Change.is_to_own_requests(self) -> Bool {
  @after.requests.all_changes(
    @before.requests,
    (key, _, _) => @before.is_teacher_of(class_id_of(key), @by),
  )
}

fn Change.asks_between_attempts(self) -> Bool {
  @after.requests.all_changes(@before.requests, (key, was, now) => {
    if was is not none and @after.hand_ins.has(key) { return false }
    if now is none { return true }
    (class_id, assignment_id, student_id, attempt) = key
    attempt is 2 | 3
      and @before.stage((class_id, assignment_id, student_id, attempt - 1)) == :released
  })
}

fn Change.takes_only_asked_redrafts(self) -> Bool {
  @after.hand_ins.all_changes(
    @before.hand_ins,
    (key, was, _) => was is not none or attempt_of(key) == 1 or @before.requests.has(key),
  )
}

fn Change.leaves_released_attempts_alone(self) -> Bool {
  @after.hand_ins.all_changes(
    @before.hand_ins,
    (_, was, now) => was?.stage != :released or was == now,
  )
    and @after.texts.all_changes(@before.texts, (key, _, _) => @before.stage(key) != :released)
    and @leaves_released_marks_alone()
}

fn Change.is_to_own_reminders(self) -> Bool {
  @after.reminders.all_changes(@before.reminders, ((_, student_id), _, _) => student_id == @by)
}

fn Change.is_to_own_unfinished(self) -> Bool {
  @after.unfinished.all_changes(
    @before.unfinished,
    ((student_id, _, _), _, now) => student_id == @by and now is not none,
  )
}

fn Change.is_to_own_save_counts(self) -> Bool {
  @after.save_counts.all_changes(@before.save_counts, ((student_id, _), _, _) => student_id == @by)
}
