// What the scenes share: a class, the people in it, and the steps that they take.
import server/scenarios { TestClient }
import ./classes
import ./people { invited }
import ./templates
import ./assignments

pub data TestClass { id: Text, code: Text, teacher: TestClient }

// Its rubric has four levels, and the qualities Argument, Evidence, Structure and Style.
pub fn new_class(teacher_name: Str = "Tess", name: classes.Title = "English") -> TestClass {
  (teacher, _) = invited(teacher_name, :teacher)
  id = teacher.send(Server.classes.start(name, templates.essay))
  TestClass { id, code: teacher.send(Server.classes.code_to_join(id)), teacher }
}

pub data TestStudent { id: Text, client: TestClient }

pub fn TestClass.enroll(self, name: Str) -> TestStudent {
  (client, id) = invited(name)
  _ = client.send(Server.classes.join(@code))
  TestStudent { id, client }
}

pub data TestAssignment { class: TestClass, id: Text }

pub fn TestClass.assign(self, title: classes.Title, due: Moment? = none) -> TestAssignment {
  assignment = assignments.Assignment { title, instructions: "", due }
  TestAssignment { class: self, id: @teacher.send(Server.assignments.add(@id, assignment)) }
}

pub fn TestAssignment.address(self) -> Text { "/classes/{@class.id}/assignments/{@id}" }
