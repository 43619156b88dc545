// A class's rubric, which all of its assignments share.
import calls { Edit }
import server/backend { Staff, User }
import ../share/rubric { Rubric }
import ../share/rubric_grid { Grid }
import ./access
import ./state { State }
import ./templates

export query of_class(user: User, db: State, class_id: Text) -> Rubric {
  access.seat(db, user, class_id).rubric(db)
}

// Whether its qualities and levels are fixed.
export query is_in_use(user: User, db: State, class_id: Text) -> Bool {
  db.hand_ins.count_under(access.teacher_seat(db, user, class_id).class_id) > 0
}

export mutation change(user: User, edit db: State, class_id: Text, rubric: Edit<Grid>) -> Grid {
  var class = access.own_class(db, user, class_id)
  edited = rubric.over(Grid(class.rubric)).rubric()
  if edited.outline() != class.rubric.outline() and db.hand_ins.count_under(class_id) > 0 {
    fail calls.invalid(
      "Work has been handed in with this rubric, so only the descriptions can change."
    )
  }

  class.rubric = edited
  db.classes.put(class_id, class)
  Grid(class.rubric)
}

pub data StartingPoint { title: Text, rubric: Rubric }

// What a new class can begin with: a template, or the rubric of another of the user's classes.
export query starting_points(staff: Staff, db: State) -> List<StartingPoint> {
  var points: List<StartingPoint> = [
    StartingPoint { title: "Essay", rubric: templates.essay },
    StartingPoint { title: "Lab report", rubric: templates.lab_report },
  ]
  for seat in access.seats(db, User.of_staff(staff)) {
    points.push(StartingPoint {
      title: "The same as {seat.class_name(db)}",
      rubric: seat.rubric(db),
    })
  }

  points
}
