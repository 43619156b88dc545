// The released results that the charts and the list of grades are drawn from.
import server/backend { User }
import ../share/history { AssignmentOutcomes, History, Outcome }
import ../share/marks
import ./access { Seat }
import ./state { attempt_of, Assignment, Place, State }
import ./work

// A student gets their own, and a teacher the whole class's.
export query released(user: User, db: State, class_id: Text) -> History {
  seat = access.seat(db, user, class_id)
  assignments = seat.assignments(db)
  places = all_places(class_id, assignments, seat.student_ids(db))

  // The marks are all read in one `map`, which is a shape that secrecy.stet's proof can follow.
  by_assignment(assignments, places, places.map(place => outcome(db, seat, place)))
}

fn all_places(
  class_id: Str,
  assignments: [(Text, Assignment)],
  student_ids: [Text],
) -> List<Place> {
  claim every place in result { place.class_id == class_id }
  claim every (assignment_id, _) in assignments {
    every student_id in student_ids { result.has(Place { class_id, assignment_id, student_id }) }
  }

  var places = List<Place>()
  for (assignment_id, _) in assignments {
    for student_id in student_ids { places.push(Place { class_id, assignment_id, student_id }) }
  }

  places
}

// `found` has an entry for each of `places`.
fn by_assignment(assignments: [(Text, Assignment)], places: [Place], found: [Outcome?]) -> History {
  require found.size == places.size
  claim every assignment in result.assignments {
    every sent in assignment.outcomes {
      any i in 0..places.size {
        places[i].assignment_id == assignment.id and found[i] == sent
      }
    }
  }

  claim every i in 0..places.size {
    if found[i] is some(it) and any (id, _) in assignments { id == places[i].assignment_id } {
      any sent in result.assignments {
        sent.id == places[i].assignment_id and sent.outcomes.has(it)
      }
    }
  }

  var groups = Map<Text, List<Outcome>>()
  for i, Place { assignment_id, .. } in places {
    invariant every id, group in groups {
      every sent in group {
        any j in 0..i { places[j].assignment_id == id and found[j] == sent }
      }
    }

    invariant every j in 0..i {
      if found[j] is some(it) {
        groups.get(places[j].assignment_id) is some(group) and group.has(it)
      }
    }

    if found[i] is some(it) { groups.get_or_insert(assignment_id, []).push(it) }
  }

  History(assignments.map(((id, assignment)) => AssignmentOutcomes {
    id,
    title: assignment.title,
    outcomes: groups.get(id) else [],
  }))
}

// Nobody may see both sets of marks before their release, so until then this is none.
fn outcome(db: State, seat: Seat, place: Place) -> Outcome? {
  claim if result is some(it) { it.student_id == place.student_id }

  (first, graded) = (place.key(1), try db.graded_attempt(place))
  (own, given) = (try seat.self_marks(db, first), try seat.teacher_marks(db, first))
  Outcome {
    student_id: place.student_id,
    gaps: marks.gaps(own, given.sheet),
    graded_attempt: attempt_of(graded),
    grade: try work.grade(db, seat, graded),
  }
}
