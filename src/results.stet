// The released results that the charts and the list of grades are drawn from.
import server/backend { User }
import ../share/history { AssignmentOutcomes, History, Outcome }
import ../share/marks
import ./access { Seat }
import ./state { Assignment, Place, State }
import ./work

// A student gets their own, and a teacher the whole class's.
export query released(user: User, db: State, class_id: Text) -> History {
  seat = access.seat(db, user, class_id)
  assignments = seat.assignments(db)
  keys = places(class_id, assignments, seat.student_ids(db))

  // The marks are all read in one `map`, which is a shape that secrecy.stet's proof can follow.
  by_assignment(assignments, keys, keys.map(key => outcome(db, seat, key)))
}

fn places(class_id: Str, assignments: [(Text, Assignment)], student_ids: [Text]) -> List<Place> {
  claim every key in result { key.0 == class_id }
  claim every assignment in assignments {
    every student_id in student_ids { result.has((class_id, assignment.0, student_id)) }
  }

  var keys = List<Place>()
  for (id, _) in assignments {
    for student_id in student_ids { keys.push((class_id, id, student_id)) }
  }

  keys
}

// `found` has an entry for each of `keys`.
fn by_assignment(assignments: [(Text, Assignment)], keys: [Place], found: [Outcome?]) -> History {
  require found.size == keys.size
  claim every assignment in result.assignments {
    every sent in assignment.outcomes {
      any i in 0..keys.size { keys[i].1 == assignment.id and found[i] == sent }
    }
  }

  claim every i in 0..keys.size {
    if found[i] is some(it) and any assignment in assignments { assignment.0 == keys[i].1 } {
      any sent in result.assignments { sent.id == keys[i].1 and sent.outcomes.has(it) }
    }
  }

  var groups = Map<Text, List<Outcome>>()
  for i, (_, assignment_id, _) in keys {
    invariant every id, group in groups {
      every sent in group {
        any j in 0..i { keys[j].1 == id and found[j] == sent }
      }
    }

    invariant every j in 0..i {
      if found[j] is some(it) { groups.get(keys[j].1) is some(group) and group.has(it) }
    }

    if found[i] is some(it) { groups.get_or_insert(assignment_id, []).push(it) }
  }

  History(assignments.map(((id, assignment)) => AssignmentOutcomes {
    id,
    title: assignment.title,
    outcomes: groups.get(id) else [],
  }))
}

// Nobody may see both sets of marks before their release, so until then this is none.
fn outcome(db: State, seat: Seat, place: Place) -> Outcome? {
  claim if result is some(it) { it.student_id == place.2 }

  (first, graded) = (state.attempt_key(place, 1), try db.graded_attempt(place))
  (own, given) = (try seat.self_marks(db, first), try seat.teacher_marks(db, first))
  Outcome {
    student_id: place.2,
    gaps: marks.gaps(own, given.sheet),
    graded_attempt: graded.3,
    grade: try work.grade(db, seat, graded),
  }
}
