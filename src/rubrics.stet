// A class's rubric, which all of its assignments share.
import calls { Edit }
import server/backend { Staff, User }
import ../share/rubric { Rubric }
import ./access
import ./state { State }
import ./templates

export query of_class(user: User, db: State, class_id: Text) -> Rubric {
  access.seat(db, user, class_id).rubric(db)
}

export mutation change(user: User, edit db: State, class_id: Text, rubric: Edit<Rubric>) -> Rubric {
  var class = access.own_class(db, user, class_id)
  class.rubric = rubric.over(class.rubric)
  db.classes.put(class_id, class)
  class.rubric
}

pub data StartingPoint { title: Text, rubric: Rubric }

// What a new class can begin with: a template, or the rubric of another of the user's classes.
export query starting_points(staff: Staff, db: State) -> List<StartingPoint> {
  var points: List<StartingPoint> = [
    StartingPoint { title: "Essay", rubric: templates.essay },
    StartingPoint { title: "Lab report", rubric: templates.lab_report },
  ]
  for seat in access.seats(db, User.of_staff(staff)) {
    points.push(StartingPoint {
      title: "The same as {seat.class_name(db)}",
      rubric: seat.rubric(db),
    })
  }

  points
}
